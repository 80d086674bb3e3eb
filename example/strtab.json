{
  "bank_size": 64,
  "languages": [{"tag": "en"}, {"tag": "de"}, {"tag": "de-AT", "fallback": "de"}]
}
