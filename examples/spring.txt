Royalty invoice for Harbor Ballet

BOX OFFICE

2027-03-05
  Receipts                                      13,000.00
  Permitted costs                               -1,000.00
  Not a permitted cost: posters, 450.00
  Net to divide                                 12,000.00
    Dawn Passage (30:00)                         6,000.00
    Ember (22:30)                                4,500.00
    Village Reel (7:30)                          1,500.00

2027-03-06 matinee
  Receipts                                       2,500.01
  Net to divide                                  2,500.01
    Village Reel (7:30)                            500.00
    Dawn Passage (30:00)                         2,000.01

RIGHTS HOLDERS

Holder: Estate of Ines Varga
  Dawn Passage, as choreographer
    2027-03-05: 5% of 6,000.00                     300.00
    2027-03-06 matinee: 5% of 2,000.01             100.00
    To reach the evening's guarantee of 150.00      50.00
  Advance deducted                                -200.00
  Due                                              250.00

Holder: Omar Lind
  Ember, as composer
    2027-03-05: 2.5% of 4,500.00                   112.50
    To reach the run's guarantee of 250.00         137.50
  Advance deducted                                -250.00
  Advance not yet earned: 50.00
  Due                                                0.00

Holder: Ruth Okafor
  Dawn Passage, as notator
    2027-03-05: 1% of 6,000.00                      60.00
    2027-03-06 matinee: 1% of 2,000.01              20.00
  Coaching: studio hours, 12.5 at 85.00          1,062.50
  Due                                            1,142.50

Holder: The Archive
  Score rental: Dawn Passage                       400.00
  Due                                              400.00

TOTAL DUE, USD                                   1,792.50
