#!/bin/sh
# Restores a revision that was made before proposals had `restore`.
set -e
. "$(dirname "$0")/support/desk.sh"

open_older_desk older_data

# An older proposal restores nothing.
call rex /api/plan
older=$(field proposal)
call rex "/proposals/$older"
expect_count 0 Restores
call rex "/api/proposals/$older"
expect_count 1 '"restore":null'

# Its revision can be restored, even when that changes 10,000 test numbers.
add_test_numbers "$(seq -f '{"number":"%.0f"}' -s, 10001 19997)"
publish 1 '"edits":[
  {"op":"insert","rule":{"name":"long","pattern":"XXXXX","destination":{"trunk":"all"}}},
  {"op":"change","name":"services","pattern":"XXX","destination":{"trunk":"all"}}]' 2
crash_and_start
publish 2 '"restore":1' 2
call rex "/proposals/$id"
expect_count 1 'Restores revision 1\.'
expect_same_rules 1 3

stop
