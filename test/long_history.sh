#!/bin/sh
# A member who has made 50,000 items, and so keeps 100,000 images, can still correct and deposit.
# They're warned of the first of those items.
# Staff can still post and return those items, which are all for one check, and balance their day.
set -e
. "$(dirname "$0")/helpers.sh"

part() { printf -- '--b\r\nContent-Disposition: form-data; %s\r\n\r\n%b\r\n' "$1" "$2"; }

# Prints the form for a check of 1.00, given whether it's endorsed. curl's own forms can't be sent
# more than once.
form() {
  part 'name="amount"' 1.00
  part 'name="capture"' "{\"read_amount\":1.00,\"account_line\":\"T1T 2U 3\",\"endorsement_found\":$1}"
  for side in front back; do part "name=\"$side\"; filename=\"$side.jpg\"" '\0377\0330\0377'; done
  printf -- '--b--\r\n'
}

form true >good
form false >unendorsed
form_type='content-type: multipart/form-data; boundary=b'

# Takes a path and a form.
upload() { call "$ann" "$1" -H "$form_type" --data-binary "@$2"; }

export DAILY_ITEMS=100000

# So that the business day doesn't change, even if this runs past midnight.
export HOLIDAYS="$(date -u +%F),$(date -u -d tomorrow +%F)"
start
enroll_ann 100000

curl --no-progress-meter --parallel -o /dev/null -w '%{http_code}\n' -H "Authorization: Bearer $ann" \
  -H "$form_type" --data-binary @good "$URL/deposits?n=[1-49999]" >statuses
same "$(grep -c 201 statuses)" 49999

same "$(upload /deposits unendorsed) $(field status)" '201 rejected'
same "$(upload "/deposits/$(field id)/correction" good) $(field status)" '200 accepted'
same "$(upload /deposits good) $(field status)" '201 accepted'

last=$(field id) day=$(field business_day)
warning=$(grep -o '"deposited_before":{[^}]*}' reply)
same "$(call "$staff" '/staff/queue?limit=1')" 200
first=$(field id) member=$(field member_id)
same "$warning" "\"deposited_before\":{\"id\":\"$first\",\"accepted_at\":\"$(field accepted_at)\"}"
same "$(call "$staff" "/staff/queue/$last" -X DELETE)" 204
same "$(call "$staff" "/staff/queue/$first" -X DELETE) $(field error)" '409 check_already_posted'
same "$(call "$staff" "/staff/deposits/$first/return" -d '{"reason":"duplicate"}')" 200
same "$(call "$staff" "/staff/members/$member/deposits?limit=200")" 200
has "$last"
same "$(call "$staff" "/staff/days/$day")" 200
has '"accepted":{"count":50001,"amount":50001.00},"waiting":{"count":49999,"amount":49999.00}'

stop
