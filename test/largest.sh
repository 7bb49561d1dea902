#!/bin/sh
# Runs the built server at its limits: 1,000 rules, 2,000 edits and 10,000 test numbers. Every rule
# but the last fails only at a number's 32nd digit, which is the slowest that routing can be.
set -e
. "$(dirname "$0")/support/desk.sh"

# Takes a base and a trunk. After revision 0, it begins by removing every rule, last first.
largest_plan() {
  awk -v base="$1" -v trunk="$2" 'BEGIN {
    for (i = 0; i < 31; i++) start = start "[0123456789]"
    printf "\"edits\":["
    if (base > 0) for (i = 1000; i >= 1; i--) printf "{\"op\":\"remove\",\"name\":\"%064d\"},", i
    for (i = 1; i <= 1000; i++) {
      printf "{\"op\":\"insert\",\"rule\":{\"name\":\"%064d\",\"pattern\":\"%s%d\",", i, start, i < 1000
      printf "\"prepend\":\"%032d\",\"destination\":{\"trunk\":\"%s\"}}}%s", i, trunk, i < 1000 ? "," : "]"
    }
  }'
}

open_desk
add_test_numbers "$(awk 'BEGIN {
  for (i = 1; i <= 10000; i++) printf "{\"number\":\"%031d0\",\"label\":\"%0100d\"}%s", i, i, i < 10000 ? "," : ""
}')"
call ada /api/test-numbers
expect_count 10000 '"label"'

publish 0 "$(largest_plan 0 first)" 1
propose 1 "$(largest_plan 1 second)"
second=$id
propose 1 "$(largest_plan 1 third)"
third=$id
eventually mail_to rex "/proposals/$id"
approve "$second" 1 1
call ada "/proposals/$id/reevaluate" -X POST

call rex /
call rex "/proposals/$id"
expect_count 10000 'trunk third as'
call rex "/proposals/$id/changes.csv"
expect_count 10000 'trunk second.*trunk third'
call rex "/api/proposals/$id"
expect_count 10000 '"after"'
call rex "/api/proposals/$id/ranges"
expect_count 1 '"tested":10000'
expect_count 998 '"is_new":false'
call rex "/proposals/$id/ranges.csv"
expect_count 2 'trunk second.*trunk third'
preview 1 "$(largest_plan 1 third)"
expect_count 10000 '"label"'
expect_count 1 '"tested":10000'
approve "$id" 2 1

# A rejection goes through while the test numbers are changing, and keeps those of one moment.
propose 2 "$(largest_plan 2 fourth)"
rejected=$id
cp rex.jar busy.jar
for i in $(seq 20); do
  curl -sSf -b busy.jar -X DELETE "$URL/api/test-numbers/$(printf %031d0 "$i")"
  sleep 0.05
done &
remover=$!
call rex "/proposals/$rejected/reject" -d comment=
wait $remover

# The decisions and their lists are really on the disk.
crash_and_start
call rex /api/plan
expect_count 1000 '"third"'
call rex "/?shelf=decided"
call rex "/proposals/$third"
expect_count 10000 'trunk third as'
expect_count 1 '10000 of 10,000 test numbers'
call rex "/proposals/$third/changes.csv"
expect_count 10000 'trunk second.*trunk third'
call rex "/api/proposals/$third"
expect_count 10000 '"after"'
call rex "/api/proposals/$rejected"
version=$(field test_numbers_version)
expect_count $((10001 - version)) '"after"'

stop
