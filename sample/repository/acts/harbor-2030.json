{
  "id": "harbor-2030",
  "title": "Harbor (Free Berths) Act 2030",
  "effective": "2030-01-01",
  "amends": ["harbor-act"],
  "sections": {
    "1": {"amend": {"act": "harbor-act", "section": "2", "change": "repeal"}}
  }
}
