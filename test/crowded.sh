#!/bin/sh
# Has the built server approve proposals with the slowest list, each among a crowd of other requests.
# Every rule but the last fails only at a number's 32nd digit.
set -e
. "$(dirname "$0")/support/desk.sh"

slowest_plan() {
  awk 'BEGIN {
    for (i = 0; i < 31; i++) start = start "X"
    printf "\"edits\":["
    for (i = 1; i <= 1000; i++) {
      printf "{\"op\":\"insert\",\"rule\":{\"name\":\"r%d\",\"pattern\":\"%s%d\",", i, start, i < 1000
      printf "\"destination\":{\"trunk\":\"first\"}}}%s", i < 1000 ? "," : "]"
    }
  }'
}

# Takes how many requests Ada makes at once, their path with ID for the proposal, and curl's options.
approve_among() {
  count=$1 template=$2
  shift 2
  propose $base "\"edits\":[
    {\"op\":\"change\",\"name\":\"r1000\",\"destination\":{\"trunk\":\"next$base\"}}]"
  url=$URL$(echo "$template" | sed "s/ID/$id/")
  crowd=
  for i in $(seq "$count"); do
    curl -sS -b ada.jar -o "crowded$i" -w '%{http_code}' "$url" "$@" >"status$i" &
    crowd="$crowd $!"
  done
  sleep 0.2
  approve "$id" $base 1 --max-time 5
  base=$((base + 1))
  for request in $crowd; do wait "$request"; done
}

# Takes what each of the list's lines has once.
expect_whole_lists() {
  for i in $(seq "$count"); do
    [ "$(cat "status$i")" != 503 ] || continue
    [ "$(cat "status$i")" = 200 ]
    mv "crowded$i" reply
    expect_count 10000 "$1"
  done
}

open_desk
add_test_numbers "$(seq -f '{"number":"%031.0f0"}' -s, 10000)"
publish 0 "$(slowest_plan)" 1
base=1

# A fast machine gets through 40 in five seconds, even if the approval has to wait for them all.
for size in 40 100; do
  approve_among $size /proposals/ID/changes.csv
  expect_whole_lists "\"trunk next$((base - 1))\""
  approve_among $size /api/proposals/ID
  expect_whole_lists '"after"'
done

# An administrator can't decide, so her tries mustn't hold up someone who can.
approve_among 100 /proposals/ID/reject -d comment=
for i in $(seq "$count"); do [ "$(cat "status$i")" = 403 ]; done

stop
