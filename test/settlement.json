{
  "verdicts": [
    "mistaken_diagnosis",
    "new_fault"
  ],
  "bill": {
    "lines": [
      {
        "part": "battery",
        "verdict": "mistaken_diagnosis",
        "reason": "missed",
        "is_repaired": true,
        "price_cents": 8000,
        "billed_cents": 8000
      },
      {
        "part": "screen",
        "verdict": "new_fault",
        "reason": "damage",
        "is_repaired": true,
        "price_cents": 12000,
        "billed_cents": 12000
      }
    ],
    "credits": [
      {
        "charge": {
          "job": "J1",
          "part": "port"
        },
        "cents": 6500
      }
    ],
    "billed_cents": 20000,
    "credited_cents": 6500,
    "discount_cents": 0,
    "due_cents": 13500
  },
  "parts": [
    {
      "part": "port",
      "fitted": {
        "job": "J1",
        "date": "2027-01-04",
        "supplier": "acme",
        "cost_cents": 1500
      },
      "fate": "returned",
      "claim_cents": 1200
    }
  ],
  "supplier_claims": [
    {
      "supplier": "acme",
      "part": "port",
      "fitted_in": "J1",
      "ground": "returned",
      "cents": 1200
    }
  ],
  "split": {
    "value_cents": 26500,
    "customer_cents": 20000,
    "supplier_cents": 1200,
    "shop_cents": 5300
  },
  "warranties": [
    {
      "part": "port",
      "covered_until": null,
      "days_left": null,
      "is_suspended": false,
      "supplier_days_left": null
    },
    {
      "part": "battery",
      "covered_until": "2027-07-24",
      "days_left": 180,
      "is_suspended": false,
      "supplier_days_left": 365
    },
    {
      "part": "screen",
      "covered_until": "2027-04-25",
      "days_left": 90,
      "is_suspended": false,
      "supplier_days_left": 365
    }
  ],
  "open_faults": [],
  "waiting": [],
  "record": {
    "id": "J2",
    "device": "phone-4471",
    "date": "2027-01-25",
    "repairs": [
      {
        "part": "battery",
        "symptoms": [
          "no_charge"
        ],
        "paid_cents": 8000,
        "fitted": {
          "supplier": "acme",
          "cost_cents": 2000
        },
        "covered_until": "2027-07-24",
        "is_needed": false
      },
      {
        "part": "screen",
        "symptoms": [
          "no_picture"
        ],
        "paid_cents": 12000,
        "fitted": {
          "supplier": "acme",
          "cost_cents": 5500
        },
        "covered_until": "2027-04-25",
        "is_needed": true
      }
    ],
    "discount_cents": 0,
    "postponed": [],
    "unrepaired": [],
    "cleared": [],
    "needed": [],
    "credits": [
      {
        "charge": {
          "job": "J1",
          "part": "port"
        },
        "cents": 6500
      }
    ],
    "recovered": [
      "port"
    ],
    "supplier_claims": [
      {
        "supplier": "acme",
        "part": "port",
        "fitted_in": "J1",
        "ground": "returned",
        "cents": 1200
      }
    ],
    "warranty_ends": [
      {
        "job": "J1",
        "part": "port",
        "covered_until": "2027-04-04"
      }
    ]
  }
}
