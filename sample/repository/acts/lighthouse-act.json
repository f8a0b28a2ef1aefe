{
  "id": "lighthouse-act",
  "title": "Lighthouse Act",
  "effective": "2011-06-01",
  "amended_by": ["shipping-2020"],
  "sections": {
    "1": {"text": "A keeper lights the lamp at dusk."},
    "2": {"text": "The lamp burns whale oil."}
  }
}
