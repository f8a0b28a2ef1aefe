{
  "id": "corrections-2021",
  "title": "Corrections Act 2021",
  "effective": "2021-02-01",
  "amends": ["shipping-2020"],
  "sections": {
    "1": {"amend": {"act": "shipping-2020", "section": "1", "change": {"replace_words": {"find": "twenty", "put": "twelve"}}}}
  }
}
