# What the scripts share. Ada is an administrator, and Rex is a reviewer.
password='a long password'
export OWNER_EMAIL=owner@example.com OWNER_PASSWORD="$password"
export PUBLIC_URL="$URL" MAIL_FROM=desk@example.com SMTP=log

# Running the built server

# Tries a command for up to 30 seconds.
eventually() {
  for _ in $(seq 300); do
    if "$@"; then return; fi
    sleep 0.1
  done
  echo "gave up on: $*" >&2
  return 1
}

start() {
  "$PROGRAM" >/dev/null 2>>log &
  server=$!
  eventually curl -sf -o /dev/null "$URL/healthz"
}

# This fails unless the server exits cleanly.
stop() {
  kill $server
  wait $server
}

crash_and_start() {
  kill -9 $server
  wait $server 2>/dev/null || true
  start
}

trap 'kill -9 $server 2>/dev/null || true' EXIT

# Starts an empty desk, with the owner, Ada and Rex signed in.
open_desk() {
  start
  log_in owner
  join ada administrator
  join rex reviewer
}

# Takes the name of an archive in this folder. Starts a desk on its data, with Ada and Rex signed in.
# - older_data is from commit 2388321, before handovers, kept lists and restores. It has two active
#   owners, owner@ and olga@. Its test numbers are 100, 411 and 911, at version 1, and revision 1 is a
#   proposal whose list had the last two.
# - older_patterns is from commit 7e618d2, when brackets could cover a digit twice. Revision 1 has just
#   `sales`, 4[10-19], and an open proposal on it inserts `night`, [10-12]1.
open_older_desk() {
  tar -xzf "$(dirname "$0")/support/$1.tar.gz"
  start
  log_in ada
  log_in rex
}

# Calling it

# Takes a person, a path and curl's options, and leaves the response in the file `reply`.
call() {
  person=$1 path=$2
  shift 2
  curl -sS --fail-with-body -b "$person.jar" -c "$person.jar" -o reply \
    -w "%{http_code} %{time_total}s %{size_download} bytes $path\n" "$URL$path" "$@"
}

# Prints the reply's field of this name, which has to be a number or a simple string.
field() { grep -o "\"$1\":[^,}]*" reply | cut -d: -f2 | tr -d '"'; }

mail_to() { grep -A5 "to \"$1@example.com\"" log | grep -o "$2" >mailed; }

log_in() { call "$1" /login -d "email=$1@example.com&password=$password"; }

join() {
  call owner /api/people --json "{\"email\":\"$1@example.com\",\"role\":\"$2\"}"
  eventually mail_to "$1" 'code=[0-9a-z]*'
  call "$1" /password -d "$(cat mailed)&password=$password"
  log_in "$1"
}

# Takes their JSON objects, with commas between them.
add_test_numbers() {
  printf '{"numbers":[%s]}' "$1" >body
  call ada /api/test-numbers --json @body
}

# Takes a base, and either "edits":[…] or "restore":N. Sets `id` to the new proposal's.
propose() {
  printf '{"title":"Next","base":%d,%s}' "$1" "$2" >body
  call ada /api/proposals --json @body
  id=$(field id)
}

# Takes the same as `propose`.
preview() {
  printf '{"base":%d,%s}' "$1" "$2" >body
  call ada /api/previews --json @body
}

# Takes a proposal, its base, the test numbers' version and curl's options.
approve() {
  approved=$1 form="base=$2&test_numbers_version=$3"
  shift 3
  call rex "/proposals/$approved/approve" -d "$form" "$@"
}

# Proposes and approves. Takes the same as `propose`, and then the test numbers' version.
publish() {
  propose "$1" "$2"
  approve "$id" "$1" "$3"
}

# Checking its answers

# Takes how often a regular expression should match in the reply, and that expression.
expect_count() { [ "$(grep -o "$2" reply | wc -l)" -eq "$1" ] || { echo "expected $1 of $2" >&2; false; }; }

# Takes a status, and a command that makes one call.
expect_refusal() {
  status=$1
  shift
  "$@" 2>/dev/null | grep "^$status "
}

# Takes two revisions.
expect_same_rules() {
  for revision in "$1" "$2"; do
    call rex "/api/revisions/$revision"
    grep -o '"rules":.*' reply >"rules$revision"
  done
  cmp "rules$1" "rules$2"
}
