#!/bin/sh
# Runs the built server on data that commit 2388321 wrote, before handovers and kept lists. It has
# two active owners, owner@ and olga@, Ada the administrator and Rex the reviewer. Its test numbers
# are 100, 411 and 911, and revision 1 is a proposal whose list had the last two.
set -e
. "$(dirname "$0")/support/desk.sh"

# Takes a proposal, one of its downloads, and what the file's name should have after the id.
expect_file_name() {
  call rex "/proposals/$1/$2" -D headers
  grep -i "^content-disposition: .*\"proposal-$1-$3\"" headers
}

# With no owner named, both keep their access.
OWNER_EMAIL=
open_older_desk older_data
log_in owner
log_in olga

OWNER_EMAIL=olga@example.com
crash_and_start
expect_refusal 401 call owner /api/people
expect_refusal 403 log_in owner
call olga /api/people
expect_count 1 '"owner@example.com","role":"owner","is_active":false'
expect_count 3 '"is_active":true'
expect_count 4 '"has_accepted":true'

# The older decision follows today's test numbers, and says so.
log_in ada
log_in rex
call rex /api/plan
older=$(field proposal)
call rex "/proposals/$older"
expect_count 1 '2 of 3 test numbers'
call rex /api/test-numbers/911 -X DELETE
call rex "/proposals/$older"
expect_count 1 '1 of 2 test numbers'
expect_count 1 '<th scope="row"><code>411<'
expect_count 1 "The list at the time of the decision wasn't kept. This one uses today's test numbers."
expect_count 0 'as it stood'
expect_count 1 'Ranges that would change: 1. With no test number: 0.'
call rex "/api/proposals/$older/ranges"
expect_count 1 '"pattern":"N11","is_whole":true,"count":"8","example":"211","tested":1'
call rex "/api/proposals/$older"
expect_count 1 '"number"'
expect_count 1 '"number":"411"'
expect_count 1 '"is_list_kept":false'
expect_file_name "$older" ranges.csv revision-0-ranges.csv
expect_file_name "$older" changes.csv revision-0-not-kept.csv
[ "$(tail -n +2 reply | cut -d, -f1)" = 411 ]

# An open proposal's list isn't kept yet, which needs no warning.
propose 1 '"edits":[{"op":"remove","name":"services"}]'
removal=$id
call rex "/api/proposals/$removal"
expect_count 1 '"is_list_kept":null'
expect_file_name "$removal" changes.csv revision-1.csv
call rex "/proposals/$removal/reject" -d comment=
call rex "/api/proposals/$removal"
expect_count 1 '"is_list_kept":true'
expect_file_name "$removal" changes.csv revision-1.csv

# A new decision keeps its list, which here is all 10,000 test numbers.
add_test_numbers "$(seq -f '{"number":"%.0f"}' -s, 10001 19998)"
publish 1 '"edits":[
  {"op":"insert","rule":{"name":"long","pattern":"XXXXX","destination":{"trunk":"all"}}},
  {"op":"change","name":"services","pattern":"XXX","destination":{"trunk":"all"}}]' 3
call rex /api/test-numbers/411 -X DELETE
for _ in before after; do
  call rex "/proposals/$id"
  expect_count 10000 'trunk all as'
  expect_count 1 'This is the list as it stood when the proposal was decided.'
  call rex "/proposals/$older"
  expect_count 1 '0 of 9,999 test numbers'
  crash_and_start
done

# An older proposal restores nothing, and its revision can be restored.
expect_count 0 Restores
call rex "/api/proposals/$older"
expect_count 1 '"restore":null'
publish 2 '"restore":1' 4
call rex "/proposals/$id"
expect_count 1 'Restores revision 1\.'
expect_same_rules 1 3

stop
