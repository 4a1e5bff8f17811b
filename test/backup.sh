#!/bin/sh
# Takes a backup and restores it, as README.md says to: by copying the stopped server's folder.
set -e
. "$(dirname "$0")/helpers.sh"

printf '\377\330\377front' >front.jpg
printf '\377\330\377back' >back.jpg

# Takes a path, a key, the amount and whether the check is endorsed.
upload() {
  call "$ann" "$1" -H "Idempotency-Key: $2" -F "amount=$3" -F front=@front.jpg -F back=@back.jpg \
    -F "capture={\"read_amount\":$3,\"account_line\":\"T1T 2U 3\",\"endorsement_found\":$4}"
}

start
enroll_ann 1000
same "$(upload /deposits a 10.00 true) $(field status)" '201 accepted'
a=$(field id)
same "$(upload /deposits r 20.00 false) $(field status)" '201 rejected'
r=$(field id)
stop
cp -Rp data backup

start
same "$(upload /deposits b 30.00 true) $(field status)" '201 accepted'
b=$(field id)
stop

mv data data.old
cp -Rp backup data
start
same "$(call "$ann" "/deposits/$b")" 404
same "$(upload /deposits a 10.00 true) $(field id)" "201 $a"
same "$(call "$ann" "/deposits/$a/images/front")" 200
cmp reply front.jpg
same "$(upload "/deposits/$r/correction" c 20.00 true) $(field status)" '200 accepted'
same "$(call "$staff" /staff/queue)" 200
same "$(grep -o '"id":"[^"]*' reply | cut -d '"' -f 4 | tr '\n' ' ')" "$a $r "
stop
