{
  "parts": {
    "battery": { "warranty_days": 180 },
    "port": { "warranty_days": 90, "is_reusable": true },
    "power_chip": { "warranty_days": 90 },
    "screen": { "warranty_days": 90, "is_reusable": true }
  },
  "symptoms": {
    "no_charge": ["battery", "port", "power_chip"],
    "no_picture": ["screen", "power_chip"]
  },
  "suppliers": {
    "acme": {
      "warranty_days": 365,
      "labor_cents": 500,
      "return_days": 30,
      "restocking_fee_cents": 300
    }
  },
  "rework_days": 30
}
