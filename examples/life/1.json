{
  "id": "J1",
  "device": "phone-5120",
  "date": "2027-01-04",
  "is_first": true,
  "symptoms": ["no_charge"],
  "findings": [
    {
      "part": "port",
      "cause": "defect",
      "fix": { "price_cents": 6500, "fitted": { "supplier": "acme", "cost_cents": 1500 } }
    },
    { "part": "battery", "cause": "defect" }
  ]
}
