# Steps that the scripts share.

export SMTP=log MAIL_FROM=deposits@example.com
export STAFF_EMAIL=teller@example.com STAFF_PASSWORD='teller password'

fail() { echo "failed: $1" >&2; tail -n 20 log >&2; exit 1; }
same() { [ "$1" = "$2" ] || fail "expected $2, but got $1"; }
has() { grep -qF "$1" reply || fail "expected $1 in $(cat reply)"; }

# Prints the first field with this name, so an item's `id` is its own and not its warning's.
field() { grep -o "\"$1\":\"[^\"]*" reply | head -n 1 | cut -d '"' -f 4; }

# Waits up to 30 seconds for a command to succeed.
eventually() {
  for _ in $(seq 300); do "$@" && return; sleep 0.1; done
  fail "gave up on $*"
}

start() {
  "$PROGRAM" >>log 2>&1 &
  server=$!
  trap 'kill -KILL "$server" 2>/dev/null || true' EXIT
  eventually curl -sf -o /dev/null "$URL/healthz"
}

stop() {
  kill -TERM "$server"
  wait "$server" || fail "the server didn't stop cleanly"
}

# Takes a token, a path and more of curl's arguments. Prints the status, and saves the body in reply.
call() {
  token=$1 path=$2
  shift 2
  curl -s -m 60 -o reply -w '%{http_code}' -H "Authorization: Bearer $token" "$@" "$URL$path"
}

log_in() {
  curl -sf -o reply "$URL/login" -d "name=$1@example.com" -d "password=$1 password"
  field token
}

# Enrolls Ann with this daily limit, and puts the tokens in $staff and $ann.
enroll_ann() {
  staff=$(log_in teller)
  same "$(call "$staff" /staff/members -d "{\"email\":\"ann@example.com\",\"daily_limit\":$1}" \
    -H 'content-type: application/json')" 201
  eventually grep -Eq 'mail: +[0-9a-z]{32}$' log
  code=$(sed -En 's/.*mail: +([0-9a-z]{32})$/\1/p' log)
  curl -sf "$URL/password" -d "code=$code" -d 'password=ann password'
  ann=$(log_in ann)
}

# Starts on a copy of what an earlier release saved, which is in the folder that has the script's
# own name. Puts the tokens in $staff and $ann.
start_on_saved_data() {
  cp -R "${0%.sh}" data
  start
  staff=$(log_in teller)
  ann=$(log_in ann)
}
