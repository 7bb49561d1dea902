#!/bin/sh
# Runs the built server on data that commit 7e618d2 wrote, when brackets could cover a digit twice.
# Revision 1 has just `sales`, 4[10-19], and an open proposal on it inserts `night`, [10-12]1.
set -e
. "$(dirname "$0")/support/desk.sh"
tar -xzf "$(dirname "$0")/support/older_patterns.tar.gz"

# Takes a revision, a number and its destination's JSON, or null.
expect_route() {
  call rex "/api/revisions/$1/numbers/$2"
  expect_count 1 "\"\(destination\|route\)\":$3"
}

# Takes a base and the rest of the proposal's JSON.
publish() {
  call ada /api/proposals --json "{\"title\":\"Next\",\"base\":$1,$2}"
  call rex "/proposals/$(cut -d'"' -f4 reply)/approve" -d "base=$1&test_numbers_version=0"
}

start
for person in ada rex; do
  call $person /login -d "email=$person@example.com&password=a long password"
done

expect_route 1 41 '{"extension":"100"}'
expect_route 1 410 null
call rex /
night=$(grep -o '/proposals/[0-9a-f]*' reply)

# A stored pattern can't be sent again, but an edit that leaves it out keeps it.
call ada /api/proposals --json '{"title": "Again", "base": 1, "edits": [
  {"op": "change", "name": "sales", "pattern": "4[10-19]"}]}' 2>/dev/null | grep '^400 '
publish 1 '"edits":[{"op":"change","name":"sales","destination":{"extension":"200"}}]'
expect_route 2 41 '{"extension":"200"}'

call ada "$night/reevaluate" -X POST
call rex "$night/approve" -d 'base=2&test_numbers_version=0'
expect_route 3 21 '{"trunk":"pstn"}'

call ada /api/previews --json '{"base": 3, "restore": 1}'
publish 3 '"restore":1'
expect_same_rules 1 4
expect_count 1 '"name"'
expect_count 1 '"name":"sales","pattern":"4\[10-19]"'
expect_route 4 41 '{"extension":"100"}'

kill $server
wait $server
