# Notes

## Open questions
None.

## Rules that always hold
1. Every fragment begins and ends with the decoder at rest, so it sounds exactly the same whatever is played before it.
2. The tail is short, and no louder than the level or the step that the voice ended on.
3. The searched coding is used only when its error is no worse than the greedy one's, both over the recording alone and with the tail counted against silence. Error is the sum of the squared differences.
4. Every fragment that `build` saves is the chosen coding of its faded recording, and has at least one sample of it. The fade makes no sample louder, and changes none that's 5 ms or more from both ends.
5. With `--max-bytes N`, no fragment has more than N bytes, tail included. A recording that's too long is cut before it's faded, and is never refused for its length. A fragment that already fits is byte for byte what it is without the option.
6. Every name that `build` saves is, byte for byte, the NFC form of its file's name without folder or extension.
7. A bank gives back what was put in it, and a damaged one is refused, not played.
8. An announcement is just the fragments and pauses asked for, in order. A pause is pure silence, and changes no fragment's sound. If any fragment is missing, nothing is written.
9. Each file that `timetable` writes is byte for byte what `say` makes of the words printed for it. If any row is bad, nothing is written.
10. `build` never replaces a file that holds anything but a bank. `say` never replaces a bank, and replaces no other file's contents without `--replace`. `timetable` never replaces a file. Each "never" has a gap during the save itself, which README.md describes under [Where the proofs stop](README.md#where-the-proofs-stop).

## Other rules
### Recordings and names
- The fade's length F is the sample rate divided by 200, rounded down, and at least 1. A sample's distance D is the number of samples before it or after it, whichever is smaller. If D is less than F, the sample is multiplied by D, divided by F and rounded toward zero, however short the recording is.
- A WAV file is refused if more sound could follow the samples that its header counts. Only whole chunks of other kinds may follow them, and then zeros or an ID3v1 tag.
- A WAV file that declares no samples is called damaged, and not empty, if it isn't the size that its header gives, since that's what an interrupted recorder leaves.
- Names are compared in Unicode's form NFC, and case matters. Two recordings with the same name are refused.
- A word such as `+0`, `+05` or `+60001` isn't a pause, so it's missing unless the bank has it. A refused announcement names every fragment that's missing.

### Outputs
- `build` and `say` take a file for a bank if it begins with `EKI1`, however damaged the rest is, and also when it's reached by a link. They leave a file alone if it has bytes but can't be read, and exit with 2.
- An output is refused if it's one of the command's inputs, even as `-o -`. `build` looks at the old file first, so an input that isn't a bank is refused as not being one. `say` looks at it last, so any other refusal comes first. Only a refusal that `--replace` would lift mentions that option.
- `say` writes to standard output or standard error with no look at the file that the shell has sent it to. They're `-`, `/dev/stdout`, `/dev/stderr`, `/dev/fd/N` and `/proc/self/fd/N` for N of 1 or 2, or a link straight to one of those paths. Any other name for that file is checked as an ordinary one, and `build` checks it under every name.
- `build` prints its report after it has saved the bank, so the bank stays if the report can't be printed. It prints none if the bank itself goes to standard output, as with `-o /dev/stdout`.
- If two runs of `say` save under one new name at once, the later is checked against the earlier's file. A `build` that meets `say` creating that name writes nothing, and exits with 2.
- `timetable` also creates the folders above its own, and accepts a link to an empty folder. Of two runs into one folder at once, one is refused.

### Wordings and timetables
- Spaces, full-width spaces, tabs, CR and LF separate words, and nothing else does. They're ignored around cells, quoted or not, around names, and before a comment's `#`. A full-width space counts as a plain one in a column's name.
- A wording's name ends at the line's first colon, and has no braces or brackets. A wording with nothing after its colon is malformed.
- A column's name in braces ends at the first `/` or `:`, so `{a:date}` is malformed, and `{a/b:time}` puts `b:time` between the words. Spaces inside braces are malformed, as in `{ platform }` or `{train name}`.
- A word is put in NFC again once text has been attached to it.
- A row whose cells are all empty is skipped however many it has, even before the header. A quote inside an unquoted cell is malformed, and so is a CR by itself outside quotes. A row's line is the one that it begins on.
- For ditto marks, a line break is LF or CR LF, and not a CR by itself. The rule also covers the header, and a row that would be skipped as empty, but not a quote that's never closed.
- Of two rows with the same id, the later is the bad one. A bad row gives all of its reasons, and the fragments that it's known to need are still checked.
- A row that's too long for a WAV file is bad unless `--codes` is given, with `-o` or without.
- `timetable` reads the bank, the wordings and the timetable in that order, and stops at the first that's unreadable or malformed. A folder that's refused is reported along with any bad rows.
