{
  "id": "harbor-act",
  "title": "Harbor Act",
  "effective": "2010-03-01",
  "amended_by": ["shipping-2020", "harbor-2030"],
  "sections": {
    "1": {"text": "This Act applies to every harbor in Orrow."},
    "2": {"text": "A ship pays ten crowns for each night at a berth."},
    "3": {"text": "No raft may enter a harbor after dusk."},
    "4": {"text": "The harbor master keeps a register of ships."}
  }
}
