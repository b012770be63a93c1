{
  "id": "J3",
  "device": "phone-5120",
  "date": "2027-02-01",
  "symptoms": [],
  "findings": [{ "part": "port", "cause": "damage" }]
}
