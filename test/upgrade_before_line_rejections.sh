#!/bin/sh
# Opens data from the last release that accepted unread account lines. Ann had sent the upload
# below, and it had been accepted.
set -e
. "$(dirname "$0")/helpers.sh"

id=06647f184262e16cdf266693122c8426

start_on_saved_data

same "$(call "$ann" "/deposits/$id") $(field status)" '200 accepted'
same "$(call "$staff" /staff/queue) $(field id)" "200 $id"

printf '\377\330\377' >side.jpg
same "$(call "$ann" /deposits -H 'Idempotency-Key: old' -F amount=40.00 -F front=@side.jpg -F back=@side.jpg \
  -F 'capture={"read_amount":40.00,"account_line":"T123456780T 44556?7U 1001","endorsement_found":true}')" 201
same "$(field id) $(field status)" "$id accepted"

same "$(call "$staff" "/staff/queue/$id" -X DELETE)" 204
same "$(call "$staff" "/staff/deposits/$id/return" -d '{"reason":"unpaid"}')" 200

stop
