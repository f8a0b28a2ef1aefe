{
  "id": "mills-2018",
  "title": "Mills (Amendment) Act 2018",
  "effective": "2018-09-01",
  "amends": ["mills-act"],
  "sections": {
    "1": {"amend": {"act": "mills-act", "section": "1", "change": {"replace_words": {"find": "one sack in twelve", "put": "one sack in twenty"}}}}
  }
}
