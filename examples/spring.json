{
  "company": "Harbor Ballet",
  "currency": "USD",
  "permitted_costs": ["sales tax", "card fees"],
  "works": { "Dawn Passage": "30:00", "Ember": "22:30", "Village Reel": "7:30" },
  "evenings": [
    {
      "date": "2027-03-05",
      "program": ["Dawn Passage", "Ember", "Village Reel"],
      "receipts": 13000.00,
      "costs": [
        { "kind": "sales tax", "amount": 780.00 },
        { "kind": "card fees", "amount": 220.00 },
        { "kind": "posters", "amount": 450.00 }
      ]
    },
    {
      "date": "2027-03-06",
      "label": "matinee",
      "program": ["Village Reel", "Dawn Passage"],
      "receipts": 2500.01
    }
  ],
  "holders": [
    {
      "name": "Estate of Ines Varga",
      "advance": 200.00,
      "agreements": [
        { "work": "Dawn Passage", "role": "choreographer", "percent": 5, "guarantee": { "per_evening": 150.00 } }
      ]
    },
    {
      "name": "Omar Lind",
      "advance": 300.00,
      "agreements": [
        { "work": "Ember", "role": "composer", "percent": 2.5, "guarantee": { "per_run": 250.00 } }
      ]
    },
    {
      "name": "Ruth Okafor",
      "agreements": [{ "work": "Dawn Passage", "role": "notator", "percent": 1 }],
      "fees": [{ "kind": "coaching", "description": "studio hours", "rate": 85.00, "quantity": 12.5 }]
    },
    {
      "name": "The Archive",
      "fees": [{ "kind": "score_rental", "description": "Dawn Passage", "rate": 400.00 }]
    }
  ]
}
