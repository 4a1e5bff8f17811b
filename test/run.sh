#!/bin/sh
# Runs the built server, for what a simulation can't show: real sockets and files, curl's forms, and
# the largest images.
set -e
. "$(dirname "$0")/helpers.sh"

# Takes a path, the keyed amount and the front image. The app always reads 10.00.
upload() {
  call "$ann" "$1" -F "amount=$2" -F "front=@$3" -F back=@back.jpg \
    -F 'capture={"read_amount":10.00,"account_line":"T1T 2U 3","endorsement_found":true}'
}

jpeg() { { printf '\377\330\377'; head -c $(($2 - 3)) /dev/urandom; } >"$1"; }
largest=$((10 * 1024 * 1024))
jpeg front.jpg $largest
jpeg back.jpg $largest
jpeg too_big.jpg $((largest + 1))

for setting in CUTOFF=5pm TIME_ZONE=Mars HOLIDAYS=2027-02-30 CORRECTION_WINDOW=0s MAIL_FROM=nobody \
  DAILY_ITEMS=0 DAILY_ITEMS=100001 DAILY_ITEMS=many DAILY_ITEMS=1.5 DAILY_ITEMS=; do
  timeout 10 env "$setting" "$PROGRAM" >>log 2>&1 && status=0 || status=$?
  same "$setting $status" "$setting 2"
done

start
enroll_ann 50

same "$(upload /deposits 10 too_big.jpg)" 413
same "$(upload /deposits 10.01 front.jpg) $(field status)" '201 rejected'
id=$(field id)
same "$(upload "/deposits/$id/correction" 10 front.jpg) $(field status)" '200 accepted'
eventually grep -q 'Your corrected deposit of $10.00 was accepted' log

# Eight of the largest forms arrive at once, and the limit has room for four more checks.
uploads=
for i in 1 2 3 4 5 6 7 8; do
  mkdir "$i"
  (cd "$i" && ln -s ../back.jpg . && upload /deposits 10 ../front.jpg >/dev/null && field status >status) &
  uploads="$uploads $!"
done
wait $uploads
same "$(grep -l accepted ./*/status | wc -l) $(grep -l rejected ./*/status | wc -l)" '4 4'

# The items and their images are really on the disk.
kill -KILL "$server"
wait "$server" 2>/dev/null || true
start
same "$(call "$staff" "/deposits/$id/images/corrected_front")" 200
cmp reply front.jpg
same "$(call "$staff" /staff/queue) $(grep -o '"member_id"' reply | wc -l)" '200 5'

stop
