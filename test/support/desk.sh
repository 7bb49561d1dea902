# What the scripts share, for running the built server and calling it.
export OWNER_EMAIL=owner@example.com OWNER_PASSWORD='a long password'
export PUBLIC_URL="$URL" MAIL_FROM=desk@example.com SMTP=log

# Tries a command for up to 30 seconds.
eventually() {
  for _ in $(seq 300); do
    if "$@"; then return; fi
    sleep 0.1
  done
  echo "gave up on: $*" >&2
  return 1
}

start() {
  "$PROGRAM" >/dev/null 2>>log &
  server=$!
  eventually curl -sf -o /dev/null "$URL/healthz"
}

crash_and_start() {
  kill -9 $server
  wait $server 2>/dev/null || true
  start
}

# Takes a person, a path and curl's options, and leaves the response in the file `reply`.
call() {
  person=$1 path=$2
  shift 2
  curl -sS --fail-with-body -b "$person.jar" -c "$person.jar" -o reply \
    -w "%{http_code} %{time_total}s %{size_download} bytes $path\n" "$URL$path" "$@"
}

mail_to() { grep -A5 "to \"$1@example.com\"" log | grep -o "$2" >mailed; }

join() {
  call owner /api/people --json "{\"email\":\"$1@example.com\",\"role\":\"$2\"}"
  eventually mail_to "$1" 'code=[0-9a-z]*'
  call "$1" /password -d "$(cat mailed)&password=a long password"
  call "$1" /login -d "email=$1@example.com&password=a long password"
}

expect_count() { [ "$(grep -o "$2" reply | wc -l)" -eq "$1" ] || { echo "expected $1 of $2" >&2; false; }; }

# Takes two revisions.
expect_same_rules() {
  for revision in "$1" "$2"; do
    call rex "/api/revisions/$revision"
    grep -o '"rules":.*' reply >"rules$revision"
  done
  cmp "rules$1" "rules$2"
}

trap 'kill -9 $server 2>/dev/null || true' EXIT
