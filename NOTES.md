# Notes

## Open questions
None.

## Rules that always hold
1. Every fragment begins and ends with the decoder at rest.
2. A fragment sounds exactly the same whatever is played before it.
3. The tail is short, and no louder than the level or the step that the voice ended on.
4. The searched coding is used only when its error is no worse than the greedy one's, both over the recording alone and with the tail counted against silence. Error is the sum of the squared differences.
5. An announcement is just the fragments and pauses asked for, in order. If any fragment is missing, nothing is written.
6. A bank gives back what was put in it, and a damaged one is refused, not played.
7. `build` never replaces a file that holds anything but a bank.
8. Every fragment is the chosen coding of its faded recording, which is cut first if it has to be for a slot. The fade makes no sample louder, and changes none that's 5 ms or more from both ends.
9. A pause is pure silence, and changes no fragment's sound.
10. Each file that `timetable` writes is byte for byte what `say` makes of the words printed for it.
11. If any row of a timetable is bad, nothing is written.
12. `timetable` never replaces a file.
13. With `--max-bytes N`, no fragment in the bank has more than N bytes, tail included.
14. A fragment that already fits is byte for byte what it is without `--max-bytes`.
15. No recording is refused for being too long for the slot.
16. `say` never replaces a bank, and replaces no other file's contents without `--replace`.
17. Every fragment that `build` saves has at least one sample of its recording.
18. Every name that `build` saves is, byte for byte, the NFC form of its file's name without folder or extension.

## Other rules
- Recordings are WAV files of mono 16-bit PCM, all at one sample rate. Others are refused, not converted.
- The fade's length F is the sample rate divided by 200, rounded down, and at least 1. A sample's distance D is the number of samples before it or after it, whichever is smaller. If D is less than F, the sample is multiplied by D, divided by F and rounded toward zero, however short the recording is.
- Names are compared in Unicode's form NFC, and case matters. Two recordings with the same name are refused.
- A recording is refused if its fragment's name isn't valid UTF-8. No encoding is guessed, and the folders and the extension don't matter. In an older bank, `say` still finds such a name by the same bytes.
- Names in a bank from another program have to be in NFC, or `say` won't find them.
- `build` replaces the whole bank, and writes nothing if any recording is refused.
- `build` replaces an ordinary file only if it's empty or begins with `EKI1`, however damaged the rest is. Any other is refused as not a phrase bank, even if it's also an input, or is reached by a link or by `/dev/stdout`. One that has bytes but can't be read is left alone, with exit code 2.
- `say` tells a bank in the same way, and also leaves a file that it can't read alone, with exit code 2. It looks at the old file last, so any other refusal is reported first. Only a refusal that `--replace` would lift mentions it.
- `say` writes to standard output or standard error wherever the shell has sent it, with no look at that file. They're `-`, `/dev/stdout`, `/dev/stderr`, `/dev/fd/N` and `/proc/self/fd/N` for N of 1 or 2, or a link straight to one of those paths. Any other name for that file is checked as an ordinary one.
- If two runs of `say` save under one new name at once, the later is checked against the earlier's file. A `build` that meets `say` creating that name writes nothing, and exits with 2.
- `build` prints its report after it has saved the bank, so the bank stays if the report can't be printed. It prints none if the bank itself goes to standard output, as with `-o /dev/stdout`.
- With `--max-bytes N`, a shortened recording keeps the most samples that fit with their tail. That's 4 × N if they need no tail, and otherwise up to 54 fewer.
- A recording is shortened even if only its tail is too long for the slot. Tails vary in length, so a shortened fragment may have fewer than N bytes, and nothing pads it.
- A recording is checked whole before it's shortened, so a flaw in the part that would be lost still refuses it.
- The output that `-o` gives, even as `-`, is refused if it's one of the command's inputs.
- A refused announcement names every fragment that's missing.
- A WAV file that declares no samples is called damaged, and not empty, if it isn't the size that its header gives, since that's what an interrupted recorder leaves.
- A WAV file is refused if more sound could follow the samples that its header counts. Only whole chunks of other kinds may follow them, and then zeros or an ID3v1 tag.
- A pause of N milliseconds is N × rate / 4000 zero bytes, rounded up. A word such as `+0`, `+05` or `+60001` isn't a pause, so it's missing unless the bank has it.
- In wordings and timetables, spaces, full-width spaces, tabs, CR and LF separate words, and nothing else does. They're ignored around cells, quoted or not, around names, and before a comment's `#`. A full-width space counts as a plain one in a column's name.
- A wording's name ends at the line's first colon, and has no braces or brackets. A column's name in braces ends at the first `/` or `:`, so `{a:date}` is malformed, and `{a/b:time}` puts `b:time` between the words.
- A wording with nothing after its colon is malformed. So are spaces inside braces, as in `{ platform }` or `{train name}`.
- A word is put in NFC again once text has been attached to it.
- A row whose cells are all empty is skipped however many it has, even before the header. A quote inside an unquoted cell is malformed, and so is a CR by itself outside quotes. A row's line is the one that it begins on.
- For ditto marks, a line break is LF or CR LF, and not a CR by itself. The rule also covers the header, and a row that would be skipped as empty. A quote that's never closed is reported as that, and not as a ditto mark.
- Of two rows with the same id, the later is the bad one. A bad row gives all of its reasons, and the fragments that it's known to need are still checked.
- A row that's too long for a WAV file is bad unless `--codes` is given, with `-o` or without.
- `timetable` reads the bank, the wordings and the timetable in that order, and stops at the first that's unreadable or malformed. A folder that's refused is reported along with any bad rows.
- The folders above FOLDER are created too, and a link to an empty folder will do. Of two runs into one folder at once, one is refused.
- A run of `timetable` that can't write a file leaves those that it finished, prints no rows, and exits with 2.
