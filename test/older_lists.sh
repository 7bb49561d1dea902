#!/bin/sh
# Reads a decision from before kept lists, beside new proposals on the same desk.
set -e
. "$(dirname "$0")/support/desk.sh"

# Takes a proposal, one of its downloads, and what the file's name should have after the id.
expect_file_name() {
  call rex "/proposals/$1/$2" -D headers
  grep -i "^content-disposition: .*\"proposal-$1-$3\"" headers
}

open_older_desk older_data

# The older decision follows today's test numbers, and says so.
call rex /api/plan
older=$(field proposal)
call rex "/proposals/$older"
expect_count 1 '2 of 3 test numbers'
call rex /api/test-numbers/911 -X DELETE
call rex "/proposals/$older"
expect_count 1 '1 of 2 test numbers'
expect_count 1 '<th scope="row"><code>411<'
expect_count 1 "The list at the time of the decision wasn't kept. This one uses today's test numbers."
expect_count 0 'as it stood'
expect_count 1 'Ranges that would change: 1. With no test number: 0.'
call rex "/api/proposals/$older/ranges"
expect_count 1 '"pattern":"N11","is_whole":true,"count":"8","example":"211","tested":1'
call rex "/api/proposals/$older"
expect_count 1 '"number"'
expect_count 1 '"number":"411"'
expect_count 1 '"is_list_kept":false'
expect_file_name "$older" ranges.csv revision-0-ranges.csv
expect_file_name "$older" changes.csv revision-0-not-kept.csv
[ "$(tail -n +2 reply | cut -d, -f1)" = 411 ]

# An open proposal's list isn't kept yet, which needs no warning.
propose 1 '"edits":[{"op":"remove","name":"services"}]'
removal=$id
call rex "/api/proposals/$removal"
expect_count 1 '"is_list_kept":null'
expect_file_name "$removal" changes.csv revision-1.csv
call rex "/proposals/$removal/reject" -d comment=
call rex "/api/proposals/$removal"
expect_count 1 '"is_list_kept":true'
expect_file_name "$removal" changes.csv revision-1.csv

# A new decision keeps its list, which here is all 10,000 test numbers.
add_test_numbers "$(seq -f '{"number":"%.0f"}' -s, 10001 19998)"
publish 1 '"edits":[
  {"op":"insert","rule":{"name":"long","pattern":"XXXXX","destination":{"trunk":"all"}}},
  {"op":"change","name":"services","pattern":"XXX","destination":{"trunk":"all"}}]' 3
call rex /api/test-numbers/411 -X DELETE
for _ in before after; do
  call rex "/proposals/$id"
  expect_count 10000 'trunk all as'
  expect_count 1 'This is the list as it stood when the proposal was decided.'
  call rex "/proposals/$older"
  expect_count 1 '0 of 9,999 test numbers'
  crash_and_start
done

stop
