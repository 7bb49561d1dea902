#!/bin/sh
# Has the built server restore plans of 1,000 rules, with the most edits that it can have to write.
set -e
. "$(dirname "$0")/support/desk.sh"

base=0

approve() {
  call rex "/proposals/$id/approve" -d "base=$base&test_numbers_version=1"
  base=$((base + 1))
}

# Takes formats for a rule's name and its pattern, and a trunk. It replaces the plan with those
# rules for 0 to 999, in that order, or backwards if there's a fourth argument.
publish() {
  call ada /api/plan
  grep -o '"name":"[^"]*"' reply | sed 's/.*/{"op":"remove",&},/' >removals
  {
    printf '{"title":"Replace","base":%d,"edits":[' $base
    cat removals
    awk -v name="$1" -v pattern="$2" -v trunk="$3" -v backwards="$4" 'BEGIN {
      for (i = 0; i < 1000; i++) {
        n = backwards ? 999 - i : i
        printf "{\"op\":\"insert\",\"rule\":{\"name\":\"" name "\",\"pattern\":\"" pattern "\",", n, n
        printf "\"destination\":{\"trunk\":\"%s\"}}}%s", trunk, i < 999 ? "," : "]}"
      }
    }'
  } >body
  call ada /api/proposals --json @body
  id=$(cut -d'"' -f4 reply)
  approve
}

# Takes a revision, how many edits and how many ranges restoring it has, and each range's count.
restore() {
  call ada /api/previews --json "{\"base\":$base,\"restore\":$1}"
  expect_count "$3" "\"count\":\"$4\""
  call ada /api/proposals --json "{\"title\":\"Go back\",\"base\":$base,\"restore\":$1}"
  id=$(cut -d'"' -f4 reply)
  call rex "/api/proposals/$id"
  expect_count "$2" '"op"'
  call rex "/api/proposals/$id/ranges"
  expect_count "$3" '"count"'
  expect_count "$3" "\"count\":\"$4\""
  call rex "/proposals/$id"
  expect_count 1 "Restores revision $1\."
  approve
  expect_same_rules "$1" $base
}

start
call owner /login -d "email=$OWNER_EMAIL&password=$OWNER_PASSWORD"
join ada administrator
join rex reviewer
printf '{"numbers":[%s]}' "$(seq -f '{"number":"%032.0f"}' -s, 0 9999)" >body
call ada /api/test-numbers --json @body

# The two plans share no name.
publish a%03d 8%03d east
publish b%03d 8%03d west
restore 1 2000 1000 1

# These have the longest names, and patterns of 351 characters, which differ only at their ends.
long=$(printf '[0123456789]%.0s' $(seq 29))%03d
publish %064d "$long" "$(printf %064d 1)"
publish %064d "$long" "$(printf %064d 2)" backwards
restore 4 2000 1000 "1$(printf %029d 0)"

# Every rule is alike, and only the order differs.
publish %064d "$long" "$(printf %064d 1)" backwards
restore 6 999 0

crash_and_start
expect_same_rules 4 8

kill $server
wait $server
