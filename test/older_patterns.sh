#!/bin/sh
# Routes by, re-evaluates and restores stored patterns whose brackets cover a digit twice.
set -e
. "$(dirname "$0")/support/desk.sh"

# Takes a revision, a number and its destination's JSON, or null.
expect_route() {
  call rex "/api/revisions/$1/numbers/$2"
  expect_count 1 "\"\(destination\|route\)\":$3"
}

open_older_desk older_patterns
expect_route 1 41 '{"extension":"100"}'
expect_route 1 410 null
call rex /
night=$(grep -o '/proposals/[0-9a-f]*' reply | cut -d/ -f3)

# A stored pattern can't be sent again, but an edit that leaves it out keeps it.
expect_refusal 400 propose 1 '"edits":[{"op":"change","name":"sales","pattern":"4[10-19]"}]'
publish 1 '"edits":[{"op":"change","name":"sales","destination":{"extension":"200"}}]' 0
expect_route 2 41 '{"extension":"200"}'

call ada "/proposals/$night/reevaluate" -X POST
approve "$night" 2 0
expect_route 3 21 '{"trunk":"pstn"}'

preview 3 '"restore":1'
publish 3 '"restore":1' 0
expect_same_rules 1 4
expect_count 1 '"name"'
expect_count 1 '"name":"sales","pattern":"4\[10-19]"'
expect_route 4 41 '{"extension":"100"}'

stop
