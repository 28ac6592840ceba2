#!/bin/sh
# Follows README.md's first example, and expects just the invoice that it shows.
set -eu

# Prints README.md's first block of code in this language.
block() {
  awk -v fence="\`\`\`$1" 'inside && /^```/ { exit } inside { print } $0 == fence { inside = 1 }' \
    "$(dirname "$0")/../README.md"
}

mkdir tmp
ln -s "$PROGRAM" tmp/main
block json > run.json
block sh > command.sh
block text > expected

sh -e command.sh > out
test -s out
diff expected out
