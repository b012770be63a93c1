{
  "id": "J2",
  "device": "phone-5120",
  "date": "2027-01-25",
  "symptoms": ["no_charge"],
  "findings": [
    {
      "part": "battery",
      "cause": "defect",
      "fix": { "price_cents": 8000, "fitted": { "supplier": "acme", "cost_cents": 2000 } }
    }
  ]
}
