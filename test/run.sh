#!/bin/sh
# Tests the built program, $PROGRAM, with a real socket. It runs in an empty folder.
set -e

"$PROGRAM" serve --state state --capture echo --budget 100 &
daemon=$!
trap 'kill $daemon' EXIT
for _ in $(seq 100); do
  if "$PROGRAM" add http://a.example > out 2> err; then break; fi
  sleep 0.1
done
test "$(cat out)" = "watching http://a.example/"
