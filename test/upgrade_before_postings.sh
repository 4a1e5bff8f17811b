#!/bin/sh
# Opens data from the last release that didn't record postings. Ann had sent one good check for
# 40.00 twice, as A and B, and A had been taken off the queue.
set -e
. "$(dirname "$0")/helpers.sh"

a=06647aeeab7e218d15770ef1caf63b42
b=06647aeeabc8587bc2bcbf24e1dc1997

start_on_saved_data

for token in "$staff" "$ann"; do
  same "$(call "$token" "/deposits/$a") $(field status)" '200 accepted'
  has '"posted":{"at":null,"by":null}'
  same "$(call "$token" "/deposits/$b")" 200
  has '"posted":null'
done

same "$(call "$staff" /staff/days/2027-01-07)" 200
has '"accepted":{"count":2,"amount":80.00}'
has '"waiting":{"count":1,"amount":40.00}'
has '"posted":{"count":1,"amount":40.00}'

same "$(call "$staff" "/staff/queue/$a" -X DELETE)" 404
same "$(call "$staff" "/staff/queue/$b" -X DELETE) $(field error)" '409 check_already_posted'
has "$a"

same "$(call "$staff" "/staff/deposits/$a/return" -d '{"reason":"unpaid"}') $(field status)" '200 returned'
has '"posted":{"at":null,"by":null}'
same "$(call "$staff" "/staff/queue/$b" -X DELETE)" 204
same "$(call "$staff" /staff/days/2027-01-07)" 200
has '"returned_after_posting":{"count":1,"amount":40.00}'

stop
