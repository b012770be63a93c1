{
  "id": "J4",
  "device": "phone-5120",
  "date": "2027-02-15",
  "symptoms": ["no_charge"],
  "findings": [
    {
      "part": "port",
      "cause": "defect",
      "fix": { "price_cents": 6500, "fitted": { "supplier": "acme", "cost_cents": 1500 } }
    }
  ]
}
