#!/bin/sh
# Runs the built program, $PROGRAM, on real files. It starts in an empty folder.
set -e

mkdir in
echo '{"tunnel":"t","date":"2027-01-07","run":"a","entry":"upstream","seq":1,"cm":9,"type":"crack","grade":4}' > in/a.jsonl

# Nothing is listening at $URL, so there's an alert but no report.
code=0
"$PROGRAM" --inbox in --out out --archive "$URL" --once || code=$?
test $code = 1
test -f out/alerts/t.2027-01-07.a.upstream.seq1.cm9.grade4.json
