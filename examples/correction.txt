Royalty invoice for Harbor Ballet
Invoice number: 4
Stage: final

BOX OFFICE

2027-03-05
  Receipts                                  12,000.00
  Net to divide                             12,000.00
    Dawn Passage (30:00)                     6,000.00
    Ember (30:00)                            6,000.00

2027-04-05
  Receipts                                  12,000.00
  Net to divide                             12,000.00
    Dawn Passage (30:00)                     6,000.00
    Ember (30:00)                            6,000.00

2027-05-05
  Receipts                                   8,000.00
  Net to divide                              8,000.00
    Dawn Passage (30:00)                     4,000.00
    Ember (30:00)                            4,000.00

RIGHTS HOLDERS

Holder: Ann
  Dawn Passage, as choreographer
    2027-03-05: 5% of 6,000.00                 300.00
    2027-04-05: 5% of 6,000.00                 300.00
    2027-05-05: 5% of 4,000.00                 200.00
  Advance deducted                            -400.00
  Owed to date: 400.00
  Billed before                               -500.00
  Credit to the company                        100.00
  Due                                            0.00

Holder: Bo
  Ember, as composer
    2027-03-05: 2% of 6,000.00                 120.00
    2027-04-05: 2% of 6,000.00                 120.00
    2027-05-05: 2% of 4,000.00                  80.00
    To reach the run's guarantee of 500.00     180.00
  Owed to date: 500.00
  Billed before                               -500.00
  Due                                            0.00

Holder: The Archive
  Score rental: Dawn Passage                   400.00
  Coaching: notes session                       50.00
  Owed to date: 450.00
  Billed before                               -400.00
  Due                                           50.00

TOTAL DUE, USD                                  50.00
TOTAL CREDIT, USD                              100.00
