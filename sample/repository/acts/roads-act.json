{
  "id": "roads-act",
  "title": "Roads Act",
  "effective": "2008-01-01",
  "amended_by": ["tolls-2019"],
  "sections": {
    "1": {"text": "A cart pays one crown at each bridge."}
  }
}
