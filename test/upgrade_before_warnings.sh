#!/bin/sh
# Opens data from the last release that gave no warnings. Ann had sent one good check for 40.00
# twice, a second apart, as A and B.
set -e
. "$(dirname "$0")/helpers.sh"

a=06647b9caa7a096cbd2d4e0d312cf369
b=06647b9cba21d82065cbb03f599d9928

start_on_saved_data

printf '\377\330\377' >side.jpg
same "$(call "$ann" /deposits -F amount=40.00 -F front=@side.jpg -F back=@side.jpg \
  -F 'capture={"read_amount":40.00,"account_line":"T123456780T 4455667U 1001","endorsement_found":true}')" 201
has "\"deposited_before\":{\"id\":\"$a\",\"accepted_at\":\"2027-01-07T14:25:32.437Z\"}"
eventually grep -q "already deposited, on Thu Jan 7, 2027 at 14:25 UTC, with the reference $a" log

for id in "$a" "$b"; do
  same "$(call "$ann" "/deposits/$id") $(field status)" '200 accepted'
  has '"deposited_before":null'
done

stop
