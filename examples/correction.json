{
  "company": "Harbor Ballet",
  "currency": "USD",
  "works": { "Dawn Passage": "30:00", "Ember": "30:00" },
  "evenings": [
    { "date": "2027-03-05", "program": ["Dawn Passage", "Ember"], "receipts": 12000.00 },
    { "date": "2027-04-05", "program": ["Dawn Passage", "Ember"], "receipts": 12000.00 },
    { "date": "2027-05-05", "program": ["Dawn Passage", "Ember"], "receipts": 8000.00 }
  ],
  "holders": [
    {
      "name": "Ann",
      "advance": 400.00,
      "agreements": [{ "work": "Dawn Passage", "role": "choreographer", "percent": 5 }]
    },
    {
      "name": "Bo",
      "agreements": [
        { "work": "Ember", "role": "composer", "percent": 2, "guarantee": { "per_run": 500.00 } }
      ]
    },
    {
      "name": "The Archive",
      "fees": [
        { "kind": "score_rental", "description": "Dawn Passage", "rate": 400.00 },
        { "kind": "coaching", "description": "notes session", "rate": 50.00 }
      ]
    }
  ],
  "invoice": { "number": "4" },
  "earlier_invoices": [
    {
      "number": "1",
      "through": "2027-03-05",
      "holders": [{ "name": "Bo", "billed": 120.00 }, { "name": "The Archive", "billed": 400.00 }]
    },
    {
      "number": "2",
      "through": "2027-04-30",
      "holders": [{ "name": "Ann", "billed": 200.00 }, { "name": "Bo", "billed": 120.00 }]
    },
    {
      "number": "3",
      "holders": [{ "name": "Ann", "billed": 300.00 }, { "name": "Bo", "billed": 260.00 }]
    }
  ]
}
