#!/bin/sh
# Tests the output and exit codes of the built program, $PROGRAM. It runs in an empty folder.
set -eu

# Runs a command, saves what it prints in the files out and err, and checks its exit code.
expect_exit() {
  expected_code=$1
  shift
  code=0
  "$@" > out 2> err || code=$?
  if [ "$code" != "$expected_code" ]; then
    echo "$*: expected exit code $expected_code, but got $code: $(cat err)"
    exit 1
  fi
}

expect_text() {
  grep -qF -- "$2" "$1" || { echo "expected '$2' in $1, but got: $(cat "$1")"; exit 1; }
}

cat > case.json <<'END'
{
  "as_of": "2021-04-16",
  "assessments": [{ "year": 2020, "due": "2021-04-15", "tax": 3000 }],
  "corrections": [{ "year": 2020, "change": -1000 }],
  "rates": [{ "from": "2021-01-01", "on_debt": 36.5, "on_credit": 0 }]
}
END
expect_exit 0 "$PROGRAM" --json case.json
expect_text out '"balance_after": 2002.00'
expect_text out '"action": "cancel"'

sed 's/-1000/-4000/' case.json > wrong.json
expect_exit 1 "$PROGRAM" wrong.json
expect_text err 'below zero'

expect_exit 2 "$PROGRAM" missing
expect_text err 'no such file or folder'

expect_exit 0 "$PROGRAM" --help
expect_text out usage

# README.md's first example, as it's written there.
project=$(dirname "$0")/..
section() { sed -n "/^$1/,/^$2/s/^    //p" "$project/README.md"; }
mkdir tmp examples
ln -s "$PROGRAM" tmp/main
cp "$project/examples/posted.json" examples
section '## A first example' 'Build the command' | diff - examples/posted.json
expect_exit 0 sh -ec "$(section 'Build the command' 'It prints')"
section 'It prints' '"Before"' > shown
sed '/^$/d' out | diff shown -

# Its second correction.
expect_exit 0 sh -ec "$(section '### A second correction' 'The statement then')"
section 'The statement then' '## ' > shown
sed '1,/^Schedule$/d; /^$/d' out | diff shown -

# And its example of least_line.
sed '1s/{/{ "least_line": 100,/' "$project/examples/reduced.json" > least.json
expect_exit 0 "$PROGRAM" least.json
section '### Fewer lines' '### A second' > shown
sed '1,/^Schedule$/d; /^$/,$d' out | diff shown -
