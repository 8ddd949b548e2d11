# Notes

## Open questions
None.

## Rules that always hold
1. Every fragment begins and ends with the decoder at rest.
2. A fragment sounds exactly the same whatever is played before it.
3. The tail is short, and no louder than the level or the step that the voice ended on.
4. The searched coding is used only when its error is no worse than the greedy one's, both over the recording alone and with the tail counted against silence. Error is the sum of the squared differences.
5. An announcement is just the fragments asked for, in order. If any is missing, nothing is written.
6. A bank gives back what was put in it, and a damaged one is refused, not played.
7. `build` never replaces a file that holds anything but a bank.
8. Every fragment is the chosen coding of its faded recording. The fade makes no sample louder, and changes none that's 5 ms or more from both ends.

## Other rules
- Recordings are WAV files of mono 16-bit PCM, all at one sample rate. Others are refused, not converted.
- The fade's length F is the sample rate divided by 200, rounded down, and at least 1. A sample's distance D is the number of samples before it or after it, whichever is smaller. If D is less than F, the sample is multiplied by D, divided by F and rounded toward zero, however short the recording is.
- Names are compared in Unicode's form NFC, and case matters. Two recordings with the same name are refused.
- A recording is refused if its fragment's name isn't valid UTF-8. No encoding is guessed, and the folders and the extension don't matter. In an older bank, `say` still finds such a name by the same bytes.
- Names in a bank from another program have to be in NFC, or `say` won't find them.
- `build` replaces the whole bank, and writes nothing if any recording is refused.
- `build` replaces an ordinary file only if it's empty or begins with `EKI1`, however damaged the rest is. Any other is refused as not a phrase bank, even if it's also an input, or is reached by a link or by `/dev/stdout`. One that has bytes but can't be read is left alone, with exit code 2. `say` makes no such check.
- `build` prints its report after it has saved the bank, so the bank stays if the report can't be printed. It prints none if the bank itself goes to standard output, as with `-o /dev/stdout`.
- The output that `-o` gives, even as `-`, is refused if it's one of the command's inputs.
- A refused announcement names every fragment that's missing.
- An empty recording makes an empty fragment. But a WAV file that declares no samples is refused if it isn't the size that its header gives, since that's what an interrupted recorder leaves.
- A WAV file is refused if more sound could follow the samples that its header counts. Only whole chunks of other kinds may follow them, and then zeros or an ID3v1 tag.
