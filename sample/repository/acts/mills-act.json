{
  "id": "mills-act",
  "title": "Mills Act",
  "effective": "2009-09-01",
  "amended_by": ["mills-2018"],
  "sections": {
    "1": {"text": "A miller may keep one sack in sixteen."}
  }
}
