#!/bin/sh
# Runs the built server, for what a simulation can't show: real sockets and files, curl's forms, and
# the largest images.
set -e

export SMTP=log MAIL_FROM=deposits@example.com
export STAFF_EMAIL=teller@example.com STAFF_PASSWORD='teller password'

fail() { echo "failed: $1" >&2; tail -n 20 log >&2; exit 1; }
same() { [ "$1" = "$2" ] || fail "expected $2, but got $1"; }
field() { sed -n "s/.*\"$1\":\"\([^\"]*\)\".*/\1/p" reply; }

# Waits up to 30 seconds for a command to succeed.
eventually() {
  for _ in $(seq 300); do "$@" && return; sleep 0.1; done
  fail "gave up on $*"
}

start() {
  "$PROGRAM" >>log 2>&1 &
  server=$!
  eventually curl -sf -o /dev/null "$URL/healthz"
}

# Takes a token, a path and more of curl's arguments. Prints the status, and saves the body in reply.
call() {
  token=$1 path=$2
  shift 2
  curl -s -m 60 -o reply -w '%{http_code}' -H "Authorization: Bearer $token" "$@" "$URL$path"
}

log_in() {
  curl -sf -o reply "$URL/login" -d "name=$1@example.com" -d "password=$1 password"
  field token
}

# Takes a path, the keyed amount and the front image. The app always reads 10.00.
upload() {
  call "$ann" "$1" -F "amount=$2" -F "front=@$3" -F back=@back.jpg \
    -F 'capture={"read_amount":10.00,"account_line":"T1T 2U 3","endorsement_found":true}'
}

jpeg() { { printf '\377\330\377'; head -c $(($2 - 3)) /dev/urandom; } >"$1"; }
largest=$((10 * 1024 * 1024))
jpeg front.jpg $largest
jpeg back.jpg $largest
jpeg too_big.jpg $((largest + 1))

for setting in CUTOFF=5pm TIME_ZONE=Mars HOLIDAYS=2027-02-30 CORRECTION_WINDOW=0s MAIL_FROM=nobody; do
  timeout 10 env "$setting" "$PROGRAM" >>log 2>&1 && status=0 || status=$?
  same "$setting $status" "$setting 2"
done

trap 'kill -KILL "$server" 2>/dev/null || true' EXIT
start

staff=$(log_in teller)
same "$(call "$staff" /staff/members -d '{"email":"ann@example.com","daily_limit":50}' \
  -H 'content-type: application/json')" 201
eventually grep -Eq 'mail: +[0-9a-z]{32}$' log
code=$(sed -En 's/.*mail: +([0-9a-z]{32})$/\1/p' log)
curl -sf "$URL/password" -d "code=$code" -d 'password=ann password'
ann=$(log_in ann)

same "$(upload /deposits 10 too_big.jpg)" 413
same "$(upload /deposits 10.01 front.jpg) $(field status)" '201 rejected'
id=$(field id)
same "$(upload "/deposits/$id/correction" 10 front.jpg) $(field status)" '200 accepted'
eventually grep -q 'Your corrected deposit of $10.00 was accepted' log

# Eight of the largest forms arrive at once, and the limit has room for four more checks.
uploads=
for i in 1 2 3 4 5 6 7 8; do
  mkdir "$i"
  (cd "$i" && ln -s ../back.jpg . && upload /deposits 10 ../front.jpg >/dev/null && field status >status) &
  uploads="$uploads $!"
done
wait $uploads
same "$(grep -l accepted ./*/status | wc -l) $(grep -l rejected ./*/status | wc -l)" '4 4'

# The items and their images are really on the disk.
kill -KILL "$server"
wait "$server" 2>/dev/null || true
start
same "$(call "$staff" "/deposits/$id/images/corrected_front")" 200
cmp reply front.jpg
same "$(call "$staff" /staff/queue) $(grep -o '"member_id"' reply | wc -l)" '200 5'

kill -TERM "$server"
wait "$server" || fail "the server didn't stop cleanly"
