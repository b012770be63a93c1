[
  {
    "id": "J1",
    "device": "phone-4471",
    "date": "2027-01-04",
    "repairs": [
      {
        "part": "port",
        "symptoms": ["no_charge"],
        "paid_cents": 6500,
        "fitted": { "supplier": "acme", "cost_cents": 1500 }
      }
    ]
  }
]
