{
  "name": "Ada Byron",
  "points": 100,
  "tags": ["new"],
  "address": {"street": "1 Elm St", "city": "Leeds"},
  "phones": [{"id": 1, "number": "0111"}, {"id": 2, "number": "0222"}]
}
