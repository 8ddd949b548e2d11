# Reviews

## 2027-01-08, at 5eaf14c
No bug was found.

### What was tried
- **Slots.** 3,000 drawn recordings (voice, tones, noise, DC and silence), at 1 Hz to 96 kHz and on both sides of the slot's size, against a separate player and copies cut by hand. The sizes, bytes, rows and cut lines all agreed. Also the edges and odd spellings of N.
- **WAV files and banks.** Each cut short at every byte, and joined to itself. WAV files inside one another, with changed header bytes, and with extra chunks and tags.
- **Timetables.** 8,000 drawn CSV files, many of them damaged, against a separate reader. The edges of times and pauses, and names that look like options, pauses or a wording's syntax.
- **Files.** Links, pipes that stall for 70 seconds, `say` piped into `build` and back, a bank that two runs rebuild while it's in use, two timetables into one folder, and a killed one.
- **Size.** 10,000 recordings, 2,000 announcements, and a 4 GB WAV file, which was written and then cut to a slot.

### For the owner to decide
Each of these was seen. None breaks a rule in README.md or NOTES.md, but each could hurt a user. The worst is first.

1. **Should `say` spare recordings and other banks?** `say line.bank desu -o take.wav` replaces that recording and exits with 0, and `-o other.bank` destroys that bank. An earlier ticket left `say` this way, but also said that a take may be the only copy.
2. **Should `build` warn when it drops a bank's fragments?** `build desu.wav -o line.bank`, run to redo one word, leaves a bank with just that word, and doesn't mention the others.
3. **Should cuts be listed when the bank goes to standard output?** With README.md's three words, `build *.wav --max-bytes 3000 -o /dev/stdout > slots.bank` shortens mamonaku and says nothing, even on standard error. The ticket wants the list so that someone can listen to the cuts.
4. **Should printing onto the end of a bank be refused?** `list line.bank >> line.bank` and `build desu.wav -o /dev/stdout >> line.bank` both exit with 0, and the bank is then refused as damaged.
5. **Should a timetable have to end with a line break?** One whose last row, `1,a,shinjuku desu`, is cut short after `shinjuku` is announced without `desu`, and exits with 0. It's still valid CSV.
6. **Is shortening fast enough?** At 48 kHz, 300 melodies of 15 seconds took 34 seconds with `--max-bytes 131072`, and 10 without. A 10-minute recording took 44 seconds with `--max-bytes 7000000`, and 4 without. Cutting all of 10,000 words took 74 seconds, in place of about 15.
7. **Does a shortened fragment have to fill its slot exactly?** The ticket says that it fills it, but 86 of the 1,851 shortened fragments above were one byte short. One kept only 4 × N - 34 samples. This is the open question in NOTES.md.
8. **Should a repeated `--max-bytes` be refused?** Only the last counts, so `--max-bytes 50 --max-bytes 5000` gives a fragment of 1,561 bytes, and `--max-bytes x --max-bytes 50` exits with 0.
9. **Should `build` write to a named pipe, as `say` does to `>(command)`?** It refuses both with exit code 2, though `-o /dev/stdout | command` works.
