#!/bin/sh
# Runs the built server on plans that it gives up on, one for its memory and one for its steps. Each
# answer has to come in time, be the same when ten are asked for at once, and let a decision by.
set -e
. "$(dirname "$0")/support/desk.sh"

# Takes how many places repeat, how many of them have rules, and how many broad rules come after.
intricate_plan() {
  awk -v half="$1" -v twins="$2" -v broad="$3" '
    function xs(n, text) { while (n-- > 0) text = text "X"; return text }
    function insert(name, pattern) {
      printf "%s{\"op\":\"insert\",\"rule\":{\"name\":\"%s\",\"pattern\":\"%s\",", comma, name, pattern
      printf "\"destination\":{\"trunk\":\"pstn\"}}}"
      comma = ","
    }
    BEGIN {
      printf "\"edits\":["
      for (i = 0; i < twins; i++) for (d = 0; d < 10; d++) {
        part = xs(i) d xs(half - 1 - i)
        insert("twin" i "-" d, xs(32 - 2 * half) part part)
      }
      for (i = 0; i < broad; i++) insert("broad" i, sprintf("%03d", i) xs(29))
      printf "]"
    }'
}

expect_giving_up() {
  call rex "/proposals/$id" --max-time 3
  expect_count 1 "The ranges couldn't be worked out. Numbers that aren't listed may change too."
  expect_refusal 409 call rex "/proposals/$id/ranges.csv" --max-time 3
  expect_count 1 'overlap too intricately'
  call rex "/api/proposals/$id/ranges" --max-time 3
  expect_count 1 '^{"base":0,"ranges":null,"unreachable":null}$'
  mv reply alone

  readers=
  for i in $(seq 10); do
    curl -sSf -b ada.jar -o "crowded$i" "$URL/api/proposals/$id/ranges" &
    readers="$readers $!"
  done
  call rex "/proposals/$id/reject" -d comment= --max-time 3
  for reader in $readers; do wait "$reader"; done
  for i in $(seq 10); do cmp alone "crowded$i"; done
}

open_desk

propose 0 "$(intricate_plan 16 16 0)"
expect_giving_up
propose 0 "$(intricate_plan 5 4 950)"
expect_giving_up

stop
