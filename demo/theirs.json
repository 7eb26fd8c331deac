{
  "name": "Ada Byron",
  "points": 60,
  "tags": ["newsletter"],
  "address": {"street": "1 Elm St", "city": "York"},
  "phones": [{"id": 1, "number": "0111"}, {"id": 2, "number": "0299"}, {"id": 3, "number": "0333"}]
}
