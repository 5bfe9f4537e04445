{
  "university": "Sample University",
  "courses": [
    { "code": "MEDICINE", "name": "Medicine and Surgery" },
    { "code": "LAW", "name": "Law" }
  ]
}
