{
  "id": "J2",
  "device": "phone-4471",
  "date": "2027-01-25",
  "symptoms": ["no_charge", "no_picture"],
  "findings": [
    {
      "part": "battery",
      "cause": "defect",
      "fix": { "price_cents": 8000, "fitted": { "supplier": "acme", "cost_cents": 2000 } }
    },
    {
      "part": "screen",
      "cause": "damage",
      "fix": { "price_cents": 12000, "fitted": { "supplier": "acme", "cost_cents": 5500 } }
    }
  ],
  "removable": ["port"]
}
