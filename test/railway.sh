#!/bin/sh
# Builds a bank with a name for every station in Japan, about 10,000, and announces them all.
set -eu

python3 "$(dirname "$0")/voice.py" . shinjuku
mkdir stations
python3 -c 'import os
for number in range(1, 10001): os.link("shinjuku.wav", f"stations/{number}.wav")'

"$PROGRAM" build stations/*.wav -o railway.bank > report
[ "$("$PROGRAM" list railway.bank | tail -n 1)" = "10,000 fragments at 16000 Hz" ]

one=$("$PROGRAM" say railway.bank 1 -o - | tail -c +45 | wc -c)
all=$("$PROGRAM" say railway.bank $(seq 10000) -o - | tail -c +45 | wc -c)
[ "$one" -gt 20000 ]
[ "$all" = $((10000 * one)) ]
