#!/bin/sh
# Runs the built program, $PROGRAM, on README.md's demo: first with the archive down, and then up.
set -e
demo=$(dirname "$0")/../demo

code=0
"$PROGRAM" --inbox "$demo/inbox" --out out --archive "$URL" --once || code=$?
test $code = 1
test -f out/alerts/fleet-12.2027-01-07.a1.downstream.seq6.cm1790.grade4.clock12.json
test -z "$(ls out/reports)"

timeout 60 python3 -m http.server "$PORT" --bind 127.0.0.1 --directory "$demo/archive" 2> /dev/null &
archive=$!
trap 'kill $archive' EXIT
for _ in $(seq 100); do
  python3 -c "import socket; socket.create_connection(('127.0.0.1', $PORT))" 2> /dev/null && break
  sleep 0.1
done

"$PROGRAM" --inbox "$demo/inbox" --out out --archive "$URL" --once 2> log
grep -F '1 worse, 1 new, 1 unseen, 1 gone, 0 no_worse' log
