#!/bin/sh
# Tries the built program, $PROGRAM, on real files. It runs in an empty folder.
set -eu

python3 "$(dirname "$0")/voice.py" recordings mamonaku shinjuku desu
"$PROGRAM" build recordings/*.wav -o line.bank > report
[ "$(grep -c ' searched$' report)" = 3 ]

# Two bits stand for sixteen, so the bank is about an eighth of the recordings' size.
[ "$(wc -c < line.bank)" -lt "$(($(cat recordings/*.wav | wc -c) / 8 + 100))" ]

"$PROGRAM" say line.bank mamonaku shinjuku shinjuku desu -o arrival.wav
for name in mamonaku shinjuku shinjuku desu; do
  "$PROGRAM" say line.bank "$name" -o - | tail -c +45
done > separately
tail -c +45 arrival.wav | cmp - separately

code=0
"$PROGRAM" say line.bank mamonaku shibuya desu -o refused.wav 2> err || code=$?
[ "$code" = 1 ]
[ "$(cat err)" = "ekiphrase: missing from line.bank: shibuya" ]
[ ! -e refused.wav ]

# A bank that's sent down a pipe has no report mixed into it.
"$PROGRAM" build recordings/*.wav -o /dev/stdout | cmp - line.bank

# An announcement isn't added to its own bank, however standard output is spelled.
for out in /dev/stdout -; do
  cp line.bank own.bank
  code=0
  "$PROGRAM" say own.bank desu -o "$out" >> own.bank 2> err || code=$?
  cmp own.bank line.bank
  [ "$code" = 1 ]
  [ "$(cat err)" = "ekiphrase: own.bank: the output would overwrite this input" ]
done

# Names in Shift JIS aren't UTF-8, and still mustn't be taken for one another.
cp recordings/shinjuku.wav "$(printf '\220V.wav')"
"$PROGRAM" build "$(printf '\220V.wav')" -o legacy.bank > report
"$PROGRAM" say legacy.bank "$(printf '\220V')" -o legacy.wav
code=0
"$PROGRAM" say legacy.bank "$(printf '\221V')" -o legacy.wav 2> err || code=$?
[ "$code" = 1 ]
