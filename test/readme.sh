#!/bin/sh
# Runs README.md's example as it's shown, except that `stet build` gives the program under test.
set -e
. "$(dirname "$0")/helpers.sh"
unset SMTP MAIL_FROM STAFF_EMAIL STAFF_PASSWORD

mkdir tmp
{
  echo 'stet() { ln -s "$PROGRAM" tmp/main; }'
  sed -n '/^```sh$/,/^```$/p' "$(dirname "$0")/../README.md" | grep -v '^```'
} >example.sh

# The example's folder goes in this one, and `timeout` ends its server too if it hangs.
TMPDIR=$PWD timeout 60 sh example.sh >log 2>&1 || fail "the example failed"

same "$(grep -o '"status":"[a-z]*' log | cut -d '"' -f 4 | tr '\n' ' ')" 'rejected accepted accepted '
tail -n 1 log >reply
has '"reasons":[{"code":"amount_mismatch"'
has '"reasons":[]},"posted":{"at":"'
same "$(field by)" teller@example.com
