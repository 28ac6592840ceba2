#!/bin/sh
# Invoices a run that's far longer than any real one, and the largest amount that there is.
set -eu

# There are 10,000 evenings of three works each, from 300 works with a holder apiece. Each work's
# share is 1,000.00, and its 3% is raised to 50.00. That's 1,500,000.00, less 300 advances of 100.00.
awk 'BEGIN {
  printf "{\"company\": \"Long Run\", \"currency\": \"USD\", \"works\": {"
  for (w = 0; w < 300; w++) printf "%s\"w%d\": \"20:00\"", (w ? "," : ""), w
  printf "}, \"evenings\": ["
  for (e = 0; e < 10000; e++) {
    w = e * 3 % 300
    printf "%s{\"date\": \"2027-03-01\", \"label\": \"show %d\", \"receipts\": 3000,", (e ? "," : ""), e
    printf "\"program\": [\"w%d\", \"w%d\", \"w%d\"]}", w, w + 1, w + 2
  }
  printf "], \"holders\": ["
  for (w = 0; w < 300; w++) {
    printf "%s{\"name\": \"h%d\", \"advance\": 100, \"agreements\": [{\"work\": \"w%d\",", (w ? "," : ""), w, w
    printf "\"role\": \"notator\", \"percent\": 3, \"guarantee\": {\"per_evening\": 50}}]}"
  }
  print "]}"
}' > long.json

"$PROGRAM" long.json > out
grep -q '^TOTAL DUE, USD  *1,470,000\.00$' out
"$PROGRAM" --json long.json > out
grep -qF '"total": 1470000.00' out

"$PROGRAM" > out <<'END'
{
  "company": "Full House", "currency": "USD", "works": { "w": "20:00" },
  "evenings": [{ "date": "2027-03-01", "program": ["w"], "receipts": 92233720368547758.07 }],
  "holders": [{ "name": "h", "agreements": [{ "work": "w", "role": "composer", "percent": 100 }] }]
}
END
grep -q '^TOTAL DUE, USD  *92,233,720,368,547,758\.07$' out

# The long run again, after 1,000 invoices that each billed every holder 5.00. Each is owed 4,900.00,
# and so is credited 100.00.
awk 'BEGIN {
  printf "{\"invoice\": {\"number\": \"last\"}, \"earlier_invoices\": ["
  for (r = 0; r < 1000; r++) {
    printf "%s{\"number\": \"%d\", \"through\": \"2027-03-01\",", (r ? "," : ""), r
    printf "\"company\": \"Long Run\", \"currency\": \"USD\", \"earlier_count\": %d, \"holders\": [", r
    for (w = 0; w < 300; w++) printf "%s{\"name\": \"H%d\", \"billed\": 5}", (w ? "," : ""), w
    printf "]}"
  }
  print "],"
}' > staged.json
tail -c +2 long.json >> staged.json

"$PROGRAM" staged.json > out
grep -q '^TOTAL DUE, USD  *0\.00$' out
grep -q '^TOTAL CREDIT, USD  *30,000\.00$' out

# If the last of those was made after one more, that one is missing.
sed 's/"earlier_count": 999,/"earlier_count": 1000,/' staged.json > gap.json
code=0
"$PROGRAM" gap.json > out 2> err || code=$?
test "$code" = 1
test ! -s out
grep -qF 'a record is missing: the earlier invoice "999"' err

# If those invoices billed 4.89 each, an interim one has 10.00 left for every holder, and holds it over.
sed -e 's/"billed": 5/"billed": 4.89/g' \
  -e 's/"number": "last"}/"number": "next", "through": "2027-03-01"}, "minimum_bill": 10.01/' \
  staged.json > small.json

"$PROGRAM" small.json > out
grep -q '^TOTAL DUE, USD  *0\.00$' out
grep -q '^TOTAL HELD OVER, USD  *3,000\.00$' out
