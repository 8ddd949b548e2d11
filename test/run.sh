#!/bin/sh
# Tries the built program, $PROGRAM, on real files. It runs in an empty folder.
set -eu

python3 "$(dirname "$0")/voice.py" recordings mamonaku shinjuku desu
"$PROGRAM" build recordings/*.wav -o line.bank > report
[ "$(grep -c ' searched$' report)" = 3 ]

# Two bits stand for sixteen, so the bank is about an eighth of the recordings' size.
[ "$(wc -c < line.bank)" -lt "$(($(cat recordings/*.wav | wc -c) / 8 + 100))" ]
