{
  "id": "beekeeping-act",
  "title": "Beekeeping Act",
  "effective": "2012-05-01",
  "sections": {
    "1": {"text": "A swarm belongs to its keeper for as long as the keeper follows it."}
  }
}
