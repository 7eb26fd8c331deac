{
  "name": "Ada Lovelace",
  "points": 125,
  "tags": ["new", "vip"],
  "address": {"street": "1a Elm St", "city": "Leeds"},
  "phones": [{"id": 1, "number": "0111"}]
}
