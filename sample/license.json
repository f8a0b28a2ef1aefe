{
  "customer": "Quill & Tern LLP",
  "as_of": "2022-01-01",
  "laws": ["harbor-act", "lighthouse-act", "beekeeping-act", "mills-act", "roads-act"]
}
