#!/bin/sh
# Has the built server restore plans of 1,000 rules, with the most edits that it can have to write.
set -e
. "$(dirname "$0")/support/desk.sh"

base=0

# Takes formats for a rule's name and its pattern, and a trunk. It replaces the plan with those
# rules for 0 to 999, in that order, or backwards if there's a fourth argument.
replace_plan() {
  call ada /api/plan
  removals=$(grep -o '"name":"[^"]*"' reply | sed 's/.*/{"op":"remove",&},/')
  insertions=$(awk -v name="$1" -v pattern="$2" -v trunk="$3" -v backwards="$4" 'BEGIN {
    for (i = 0; i < 1000; i++) {
      n = backwards ? 999 - i : i
      printf "{\"op\":\"insert\",\"rule\":{\"name\":\"" name "\",\"pattern\":\"" pattern "\",", n, n
      printf "\"destination\":{\"trunk\":\"%s\"}}}%s", trunk, i < 999 ? "," : ""
    }
  }')
  publish $base "\"edits\":[$removals$insertions]" 1
  base=$((base + 1))
}

# Takes a revision, how many edits and how many ranges restoring it has, and each range's count.
restore() {
  preview $base "\"restore\":$1"
  expect_count "$3" "\"count\":\"$4\""
  propose $base "\"restore\":$1"
  call rex "/api/proposals/$id"
  expect_count "$2" '"op"'
  call rex "/api/proposals/$id/ranges"
  expect_count "$3" '"count"'
  expect_count "$3" "\"count\":\"$4\""
  call rex "/proposals/$id"
  expect_count 1 "Restores revision $1\."
  approve "$id" $base 1
  base=$((base + 1))
  expect_same_rules "$1" $base
}

open_desk
add_test_numbers "$(seq -f '{"number":"%032.0f"}' -s, 0 9999)"

# The two plans share no name.
replace_plan a%03d 8%03d east
replace_plan b%03d 8%03d west
restore 1 2000 1000 1

# These have the longest names, and patterns of 351 characters, which differ only at their ends.
long=$(printf '[0123456789]%.0s' $(seq 29))%03d
replace_plan %064d "$long" "$(printf %064d 1)"
replace_plan %064d "$long" "$(printf %064d 2)" backwards
restore 4 2000 1000 "1$(printf %029d 0)"

# Every rule is alike, and only the order differs.
replace_plan %064d "$long" "$(printf %064d 1)" backwards
restore 6 999 0

crash_and_start
expect_same_rules 4 8

stop
