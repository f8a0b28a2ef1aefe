{
  "id": "shipping-2020",
  "title": "Shipping Act 2020",
  "effective": "2020-04-01",
  "amends": ["harbor-act", "lighthouse-act"],
  "amended_by": ["corrections-2021"],
  "sections": {
    "1": {"amend": {"act": "harbor-act", "section": "2", "change": {"replace_words": {"find": "ten crowns", "put": "twenty crowns"}}}},
    "2": {"amend": {"act": "harbor-act", "section": "2A", "change": {"insert": {"text": "A ship that shelters from a storm pays nothing."}}}},
    "3": {"amend": {"act": "harbor-act", "section": "3", "change": "repeal"}},
    "4": {"amend": {"act": "harbor-act", "section": "4", "change": {"renumber": "3"}}},
    "5": {"amend": {"act": "lighthouse-act", "section": "2", "change": {"replace": {"text": "The lamp is electric."}}}}
  }
}
