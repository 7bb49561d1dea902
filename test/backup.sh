#!/bin/sh
# Backs up a stopped desk by copying its data folder, and brings it back, as README.md says to.
set -e
. "$(dirname "$0")/support/desk.sh"

open_desk
add_test_numbers '{"number":"411"},{"number":"911"}'
publish 0 '"edits":[
  {"op":"insert","rule":{"name":"emergency","pattern":"911","destination":{"trunk":"psap"}}}]' 1
publish 1 '"edits":[
  {"op":"insert","rule":{"name":"services","pattern":"N11","destination":{"trunk":"pstn"}}}]' 1
call rex /api/test-numbers/411 -X DELETE

stop
cp -a data backup
start
publish 2 '"edits":[{"op":"remove","name":"services"}]' 2

stop
mv data data-replaced
cp -a backup data
start
log_in rex
call rex /api/test-numbers
[ "$(field number)" = 911 ]
call rex /api/plan
[ "$(field revision)" = 2 ]
call rex "/api/proposals/$(field proposal)"
[ "$(field number)" = 411 ]
[ "$(field is_list_kept)" = true ]

stop
