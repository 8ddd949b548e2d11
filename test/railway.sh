#!/bin/sh
# Builds a bank with a name for every station in Japan, about 10,000, and announces them all.
set -eu

python3 "$(dirname "$0")/voice.py" . shinjuku
mkdir stations
python3 -c 'import os
for number in range(1, 10001): os.link("shinjuku.wav", f"stations/{number}.wav")'

"$PROGRAM" build stations/*.wav -o railway.bank > report
[ "$("$PROGRAM" list railway.bank | tail -n 1)" = "10,000 fragments at 16000 Hz" ]

"$PROGRAM" build stations/*.wav --max-bytes 16 -o slots.bank > report
[ "$(grep -c ': cut from 11040 to ' report)" = 10000 ]

one=$("$PROGRAM" say railway.bank 1 -o - | tail -c +45 | wc -c)
all=$("$PROGRAM" say railway.bank $(seq 10000) -o - | tail -c +45 | wc -c)
[ "$one" -gt 20000 ]
[ "$all" = $((10000 * one)) ]

# A day's 2,000 announcements, of about six seconds each, take seconds and not minutes.
echo 'stops: 1 +300 {stops/+200} 2' > wordings
python3 -c 'print("id,wording,stops")
for train in range(2000): print(f"{train}M,stops,", *range(5 * train + 1, 5 * train + 6))' > day.csv
timeout 60 "$PROGRAM" timetable railway.bank wordings day.csv -o day > listing
[ "$(wc -l < listing)" = 2000 ]
[ "$(ls -A day | wc -l)" = 2000 ]
"$PROGRAM" say railway.bank $(tail -n 1 listing | cut -f 3) -o - | cmp - day/1999M.wav
