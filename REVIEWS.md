# Reviews
The owner has answered every question below. The program was changed for 1, 10, 11 and 15, and for the bug in names. For the others it stays as it is.

## 2027-01-08, at 5eaf14c
No bug was found.

### What was tried
- **Slots.** 3,000 drawn recordings (voice, tones, noise, DC and silence), at 1 Hz to 96 kHz and on both sides of the slot's size, against a separate player and copies cut by hand. The sizes, bytes, rows and cut lines all agreed. Also the edges and odd spellings of N.
- **WAV files and banks.** Each cut short at every byte, and joined to itself. WAV files inside one another, with changed header bytes, and with extra chunks and tags.
- **Timetables.** 8,000 drawn CSV files, many of them damaged, against a separate reader. The edges of times and pauses, and names that look like options, pauses or a wording's syntax.
- **Files.** Links, pipes that stall for 70 seconds, `say` piped into `build` and back, a bank that two runs rebuild while it's in use, two timetables into one folder, and a killed one.
- **Size.** 10,000 recordings, 2,000 announcements, and a 4 GB WAV file, which was written and then cut to a slot.

### For the owner to decide
Each of these was seen. None breaks a rule in README.md or NOTES.md, but each could hurt a user. The worst is first.

1. **Should `say` spare recordings and other banks?** `say line.bank desu -o take.wav` replaces that recording and exits with 0, and `-o other.bank` destroys that bank. An earlier ticket left `say` this way, but also said that a take may be the only copy.
2. **Should `build` warn when it drops a bank's fragments?** `build desu.wav -o line.bank`, run to redo one word, leaves a bank with just that word, and doesn't mention the others.
3. **Should cuts be listed when the bank goes to standard output?** With README.md's three words, `build *.wav --max-bytes 3000 -o /dev/stdout > slots.bank` shortens mamonaku and says nothing, even on standard error. The ticket wants the list so that someone can listen to the cuts.
4. **Should printing onto the end of a bank be refused?** `list line.bank >> line.bank` and `build desu.wav -o /dev/stdout >> line.bank` both exit with 0, and the bank is then refused as damaged.
5. **Should a timetable have to end with a line break?** One whose last row, `1,a,shinjuku desu`, is cut short after `shinjuku` is announced without `desu`, and exits with 0. It's still valid CSV.
6. **Is shortening fast enough?** At 48 kHz, 300 melodies of 15 seconds took 34 seconds with `--max-bytes 131072`, and 10 without. A 10-minute recording took 44 seconds with `--max-bytes 7000000`, and 4 without. Cutting all of 10,000 words took 74 seconds, in place of about 15.
7. **Does a shortened fragment have to fill its slot exactly?** The ticket says that it fills it, but 86 of the 1,851 shortened fragments above were one byte short. One kept only 4 × N - 34 samples. This is the open question in NOTES.md.
8. **Should a repeated `--max-bytes` be refused?** Only the last counts, so `--max-bytes 50 --max-bytes 5000` gives a fragment of 1,561 bytes, and `--max-bytes x --max-bytes 50` exits with 0.
9. **Should `build` write to a named pipe, as `say` does to `>(command)`?** It refuses both with exit code 2, though `-o /dev/stdout | command` works.

## 2027-01-08, at a42653c
This review looked where the one above didn't. It found one small bug, which few users could meet.

### The bug
**A name with a character from U+10FE80 to U+10FEFF is saved as a different name.** These are 128 private-use characters, and are valid UTF-8. U+10FE7F, U+10FF00 and U+E000 are saved correctly.

    name=$(printf '\364\217\272\220')    # U+10FE90
    cp desu.wav "$name.wav"
    ekiphrase build "$name.wav" -o line.bank
    ekiphrase list line.bank

- **The right answer** is a fragment whose name is those four bytes, F4 8F BA 90. README.md says that each recording is named after its file, and calls that proved.
- **What it did.** `build` exits with 0, but the name in the bank is 16 bytes, F4 8F BB B4 F4 8F BA 8F F4 8F BA BA F4 8F BA 90, and `list` shows four U+FFFD. `say` and `timetable` still find it by the file's name, but a player that reads the bank wouldn't. The reverse fails too: given another program's bank with the right four bytes, which are in NFC, `say` calls the fragment missing.

### What was tried
- **Failing disks.** 539 runs with failures injected into their system calls, and runs with low limits on file size and open files, or with full or closed standard streams. None left a damaged bank or announcement under its real name, or exited with 0 without writing it. Also 30 timetables stopped by signals.
- **Paths.** About 70 spellings of a path, as each command's output and as an input: `..`, chains of links, links with another owner, shell characters and Shift JIS.
- **Unicode.** 345,000 words in cells, in wordings and as arguments, against Python's NFC. They were nearly every assigned character, the decomposed forms, and drawn runs of marks.
- **Banks.** 4,000 that were changed inside and given a good checksum. A bank from before the fade plays as it did. One of 200 recordings is byte for byte the same on one core, on four, and from the program before slots.
- **Sound.** 4,680 cuts of tones, chimes, clipping, noise and DC at three rates, with a separate player. All 5,984 unfinished WAV files, whose headers count only part of a word, were refused.
- **Size.** 100,000 fragments, 500,000 good or bad rows, 16,384 columns and 50,000 announcements' files. The slowest was building those fragments, in 37 seconds.

### For the owner to decide
Each of these was seen, and could hurt a user. The worst is first. The nine above are still open.

10. **Should an empty take be refused?** If shinjuku.wav is a finished WAV file with no samples, `build` reports it as `exact`. `timetable` then prints `mamonaku shinjuku desu` and exits with 0, but the station isn't spoken. NOTES.md allows empty fragments.
11. **Should ditto marks be able to swallow a row?** With a lone `"` as the last cell of both `2,a,desu,"` and `3,a,desu,"`, in a column of notes that no wording uses, row 3 gets no announcement and the exit code is 0. It's valid CSV, with a line break in one cell.
12. **Should a stopped `timetable` clear away its hidden files?** After 14 of the 30 stops, by Ctrl-C, SIGTERM or SIGHUP, the folder had a file such as `.400.wav.1d29cbe742bfcfe7.saving~`. README.md says to empty the folder, but after `rm monday/*` it looks empty and is still refused, with no word of what's in it.
13. **Should `timetable` work on a disk with no locks, as on some shared folders?** With the lock made to fail, it creates the folder, writes nothing and exits with 2. If another program holds the lock, as in `flock monday ekiphrase timetable … -o monday`, it waits with no message. That run was stopped after 8 seconds.
14. **Is the fade enough for a high chime?** A full-scale tone of 2,093 Hz at 16 kHz, cut after 2,294 samples, jumps by 1,775 in its tail. The test that README.md describes allows about 410, but covers only a word and DC. The click that led to the fade was 7,957. Nobody has listened to this one.
15. **Should columns with no name be ignored?** A spreadsheet's export with two spare columns, `id,wording,stop,,`, is refused with `two columns are called ""`.
16. **Is the gap during `build`'s save acceptable?** With the save slowed to a second, a recording that was copied to the bank's name in that second was replaced, and `build` exited with 0. README.md names this gap, though rule 7 in NOTES.md says never. The like gap in `timetable` didn't show when tried in the same way.
