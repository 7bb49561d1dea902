#!/bin/sh
# Runs README.md's example as it's shown, but with the build and the port that this script is given.
set -e
sed -n '/^## From an empty desk/,/^## Ranges/s/^    //p' "$(dirname "$0")/../README.md" |
  sed "s|http://127.0.0.1:8080|$URL|" >example

stet() { mkdir tmp && ln -s "$PROGRAM" tmp/main; }
curl() { command curl -sS --fail-with-body "$@"; }
trap 'kill $!' EXIT
printed=$PWD/printed
. ./example >"$printed"

grep '911,Emergency,unrouted,,,trunk psap,911,emergency' "$printed"
grep '92345678,North branch,unrouted,,,trunk pstn,14152345678,local' "$printed"
grep '"route":{"rule":"local","destination":{"trunk":"pstn"},"digits":"14152345678"}' "$printed"
