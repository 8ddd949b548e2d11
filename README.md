# ekiphrase

Codes the fragments of station announcements at two bits a sample, and joins them without clicks. It searches ahead for the codes that follow each voice closely, and adds a short tail that brings the decoder back to rest. An announcement is then just its fragments' bytes, one after another.

## Using it
Build it with `stet build -o tmp/ekiphrase`. If you have no recordings, test/voice.py makes some.

    $ python3 test/voice.py tmp/voice mamonaku shinjuku desu
    $ tmp/ekiphrase build tmp/voice/*.wav -o tmp/line.bank
    fragment  samples  tail   greedy  searched  used
    desu         6240     4  15.2 dB   24.0 dB  searched
    mamonaku    12640     4  16.4 dB   21.5 dB  searched
    shinjuku    11040     4  22.3 dB   26.5 dB  searched
    $ tmp/ekiphrase list tmp/line.bank
    fragment  seconds  bytes
    desu        0.390   1561
    mamonaku    0.790   3161
    shinjuku    0.690   2761
    3 fragments at 16000 Hz
    $ tmp/ekiphrase say tmp/line.bank mamonaku shinjuku desu -o tmp/arrival.wav
    $ tmp/ekiphrase say tmp/line.bank mamonaku shibuya desu -o tmp/next.wav
    ekiphrase: missing from tmp/line.bank: shibuya

- Recordings are mono 16-bit WAV files at one sample rate. Each is named after its file, so 新宿.wav is 新宿. That name has to be in UTF-8.
- A name can't have a private-use character from U+10FE80 to U+10FEFF, though its folder and extension can. `build` refuses such a recording. In a bank from another program, `say` and `timetable` won't find such a name, and `list` shows it wrongly. One in an older bank of this program's is found as before.
- A recording with no samples is refused. One of silence is accepted, so `build` won't notice a take in which nothing was said. An older bank may have an empty fragment, which plays as nothing.
- The word `+N` is N milliseconds of silence, from `+1` to `+60000`, unless the bank has a fragment of that name.
- `build` fades each recording in and out over 5 ms before coding it, so a take that's cut close doesn't click. The files aren't changed. To keep a voice's very start and end, leave 5 ms of silence around it.
- The decoder follows high frequencies poorly, so record at a high rate. One bright voice came out 5 dB above the noise at 8 kHz, 11 dB when resampled to 16 kHz, and 22 dB at 48 kHz.
- `build` shows each coding's signal-to-noise ratio against the faded recording, tail included. The searched one is used if it's no worse than the greedy one, both with the tail and without.
- `build` only replaces a bank or an empty file, so forgetting the bank's name after `-o` can't cost you a recording.
- `say` only replaces an ordinary file that isn't empty if it's given `--replace`, and never replaces a bank. It can't tell a take from an old announcement, so `--replace` will replace either. Standard output, pipes and devices need no option, and standard output goes wherever the shell has sent it.
- `say --codes` writes the joined codes for a player, in place of a WAV file, and `-o -` writes to standard output.
- The exit code is 1 if an announcement, a recording, a bank, a timetable or an output is refused, and 2 for a wrong command line or a file that can't be read or written.

On four cores with AVX-512, four hours of 16 kHz speech in 10,000 files takes about 4 seconds to code, and an announcement from that bank takes 0.2 seconds.

## Fitting a player's slots
    $ tmp/ekiphrase build tmp/voice/*.wav --max-bytes 3000 -o tmp/slots.bank
    fragment  samples  tail   greedy  searched  used
    desu         6240     4  15.2 dB   24.0 dB  searched
    mamonaku    11986    14  16.2 dB   21.3 dB  searched
    shinjuku    11040     4  22.3 dB   26.5 dB  searched
    mamonaku: cut from 12640 to 11986 samples

With `--max-bytes N`, from 1 to 1000000000, no fragment has more than N of the bytes that `list` shows. A recording whose fragment would be longer loses its end, and what's left is faded and coded like any other. Its file isn't changed.

A byte holds four samples, and the tail is in the slot too, so a recording keeps the most samples that fit with their tail. Nothing pads a short fragment.

To find that length, `build` codes what's left again for each sample that gives way to the tail. That's about 15 times if the cut is in a sound, and 55 at most. Cutting a recording to 30 seconds takes half a second, and cutting the last tenth from each of 10,000 words takes 25 seconds in place of 2.

## Announcing a timetable
    $ cat wordings.txt
    arrive: まもなく +300 {platform}番線 に {departs:time} 発 [停車駅は {stops/+200} です]
    $ cat day.csv
    id,wording,platform,departs,stops
    901M,arrive,3,09:05,新宿 中野
    2359M,arrive,12,24:00,
    $ ekiphrase timetable line.bank wordings.txt day.csv -o monday
    901M	1.882	まもなく +300 3番線 に 9時 5分 発 停車駅は 新宿 +200 中野 です
    2359M	1.021	まもなく +300 12番線 に 0時 発

This writes monday/901M.wav and monday/2359M.wav, or .codes files with `--codes`, and then prints each row's id, seconds and words. The folder has to be missing or empty. Without `-o`, it only checks the timetable and prints the rows.

Both files are UTF-8, with or without a byte order mark, and are taken in NFC. The timetable is CSV, with distinct column names that include `id` and `wording`. Any number of columns may have no name. No wording can use those, but every row needs a cell for each. An id is 1 to 64 ASCII letters, digits, `-` or `_`, and no two may be equal, ignoring case. Each line of the wordings has a distinct one-word name, a colon and words. Blank lines, lines that begin with `#` and empty rows are skipped.

A quoted cell may run over lines. But it's then malformed if the first thing in it, apart from spaces, full-width spaces and tabs, is a comma or a line break, since its quote may be a ditto mark. That holds in every column, used or not. Other stray quotes can still join rows: `"rapid` in one row's note and `late"` in the next make one cell, and the second row gets no announcement.

| In a wording | Gives |
|-|-|
| `word` | A fragment or a pause. |
| `{column}` | The words of the row's cell. Text that touches the braces is attached to each. A word has one pair of braces at most. |
| `{column/WORD}` | The same, with WORD between them. |
| `{column:time}` | `9時 5分` for 9:05, 09:05 or 09:05:30, and `9時` for 9:00. Hours run to 29, and from 24 they lose 24. No text can be attached. |
| `[…]` | What's inside, or nothing if any cell that it uses is empty. Brackets separate words, and don't nest. |

A malformed file is refused at its first problem. Otherwise one run reports each missing fragment once, and each bad row. A row is bad if its id is bad or repeated, its wording is unknown or uses a column that isn't there, a cell that's used outside brackets is empty, a time is bad, it comes to no words, or `say` would refuse them. Nothing is created or printed then.

If a run is stopped or can't write a file, the files that it has written stay, so empty the folder before you try again. They're only safe from a power cut once the rows have been printed.

On the same machine and bank, 2,000 announcements of 30 seconds each take about 3 seconds.

## Writing a player
The decoder has a `level`, from -32,768 to 32,767, and a `step`, from 0 to 31. Both stop at the ends of their ranges, and both are 0 at rest. A byte holds four codes, lowest bits first, and the level after each code is a sample. Zero bytes between fragments play silence.

| Code | Adds to the level | Adds to the step |
|-|-|-|
| 0 | `move[step]` | -1 |
| 1 | `-move[step]` | -1 |
| 2 | `2 * move[step] + 2` | 2 |
| 3 | `-(2 * move[step] + 2)` | 2 |

    move = 0 1 2 3 4 6 8 11 15 20 27 36 48 65 88 119
           161 217 293 396 534 721 974 1315 1775 2396 3234 4366 5894 7957 10742 14502

The bank's layout is at the top of src/bank.stet.

## What's proved
The proofs join up, from the samples that `build` reads to the announcements that `say` and `timetable` make.

Coding
- The fade follows the rule in NOTES.md, and keeps a recording's length. The first and last samples become 0, none gets louder, and none changes that's 5 ms or more from both ends.
- A decoder that starts any fragment at rest ends it at rest. For a fragment that's read from a bank, this is checked each time the bank is loaded.
- A tail can be found after any voice, and adds at most 54 samples (3.4 ms at 16 kHz). It goes no further from silence than the voice's last level or the smallest move the decoder could make there, whichever is larger. Both limits hold for the coding that's chosen.
- The chosen coding covers the whole faded recording, and its squared error is no more than the greedy coding's, with the tail and without. It's the searched coding whenever that meets this standard. The greedy coder always takes a code that lands nearest the sample.

Slots
- With `--max-bytes N`, no fragment in the saved bank has more than N bytes.
- Nothing is cut without the option, and a fragment that already fits is byte for byte the same with it or without.
- A shortened recording is the longest start of the original that fits once it's faded and coded. It keeps at least 4 × N - 54 samples.
- No recording is refused for being too long for the slot, and a cut never hides a flaw in its file. This is proved of reading and coding each recording. That `build` then goes on to save the bank is only tested.

Banks
- The bank that `build` saves has the recordings' rate, one fragment under each recording's name, and nothing else. That fragment is the chosen coding of the recording, after any cut and the fade. Nothing is saved if any recording is refused.
- Every fragment that `build` saves has at least one sample of its recording, however small the slot.
- Just before it saves, `build` has seen that there's no ordinary file to replace, or that the file is empty or begins with a bank's four opening bytes.
- A recording whose file has an extension is named after that file. The saved name is, byte for byte, the NFC form of the file's name without its folder or its last extension.
- No bank is saved with a name that isn't UTF-8.
- A bank's file gives back the rate, the names and the codes that were put in it, in order.
- A file is refused unless it ends with the CRC-32 of the rest, so a bank with any one byte changed is refused.

Announcements
- `say` writes only the announcement that was asked for, from the bank that it read, and only once. That's the codes of the named fragments and pauses in order, or a WAV file at the bank's rate with the samples that each plays by itself.
- The pauses are just `+1` to `+60000`, and each is N × rate / 4000 zero bytes, rounded up. Every sample of one is 0, and what's around it sounds the same as without it.
- `say` writes nothing if a fragment is missing or the bank is refused. Once it has read a good bank that has them all, it goes on to the output, unless the announcement is too long for a WAV file.
- `say` either saves by a call that fails if the name is taken, or has just seen that there's no ordinary file to replace, or that the file is empty, or that it doesn't begin as a bank and `--replace` was given. An output that names a standard stream needs no such look.
- A WAV file that it makes reads back as the same rate and samples.

Timetables
- `timetable` creates nothing and prints no row unless every id is well formed and distinct, and every row's wording is known, was filled in with no fault, and gave words that `say` would accept. The check of the rows refuses nothing else. Reading the two files and filling in a wording, with its faults, are only tested.
- Each file that it saves is named after a row's id, and is byte for byte what `say` makes of that row's words. With `-o`, the rows that it prints are the ones that it has saved, and it prints them only when all are saved.
- It saves only into a folder that it has seen to be empty, and only by a call that fails if the name is taken, so it never replaces a file.

All commands
- Only `build`, `say` and `timetable` save files.
- Before `build` writes a bank or `say` an announcement, it has checked that the output isn't one of its own inputs.
- When a bank or an announcement goes to standard output, the command prints nothing else there.
- No input can cause an overflow or a bad index in the program's own code.

### Where the proofs stop
- They start from the parsed command line. They end where a bank's bytes are handed to the library that saves them, and where an announcement's are printed, or handed to the library or to `write_output`, whose last line saves them to a file.
- Looking at the old file and saving a bank or an announcement are two steps, so a file that another program puts there during the save itself is still replaced. `say` has no such gap if the name was new.
- On a disk with neither hard links nor a rename that refuses to replace, such as some shared folders, `say` or `timetable` could replace a file that another program has only just created.
- The tables that `build`, `list` and `timetable` print go wherever the shell sends them, even onto the end of an input.
- They take as given the decoder's moves (`State.next`), the name of a file that has no extension, how a printed word reaches `say` as an argument (`escaped_for_older_banks`), the line that's printed for a row (`announcement_line`), the one line that asks whether a file is standard output (`is_standard_output`), which outputs name a standard stream (`names_a_stream`), and which samples are in a WAV file that hasn't the plain 44-byte header.
- They say what `build`, `say` and `timetable` may write, but not that any of them always succeeds on good input. Nor do they rule out running out of memory.
- Three things are checked as the program runs: that the search's levels stay in range, that each row has an `id` and a `wording` cell, and that a good row's announcement can be made.
- They rely on the claims of Stet's libraries.

## What's only tested
- That the decoder is the one described above. test/player.py compares it with a player of its own, for every code at every step, and checks built banks, their tails and announcements with that player.
- That the search finds good codes, on synthetic voices only. It doesn't promise the best coding there is. It's compared with the greedy coder and with a plain version, also on words that span several of its windows, where the seams may add no more than 3% to the error.
- That the fade is enough to stop a click. On a word that's cut at many places, and on DC offsets, the level after the voice falls no faster than from full scale to silence in 5 ms.
- The command line, messages and reports, including the list of shortened recordings, and that an announcement's file gets the bytes that were made for it.
- How wordings, CSV and times are read, which words a row comes to, and that every problem is reported. test/timetable.py compares the words, the files and the problems with a model of its own and with `say`, on 400 drawn timetables.
- That a ditto mark that's alone in its cell can't swallow a row.
- That `timetable` writes a good timetable into a missing or empty folder, that only one of two runs gets the folder, and that a full disk leaves no part of a file.
- That `build` accepts good recordings, with a slot or other WAV headers too, and refuses those that are truncated, unfinished or in another format. An unfinished one gets through if the samples that its header doesn't count are all zero, or happen to spell a chunk or a tag.
- That `build` does replace an old bank or an empty file, and writes to devices.
- That `say` does write to new and empty files, streams, pipes and devices, and to other files with `--replace`.
- That a bank which is cut short is refused. Damage to more than one byte is left to the checksum, which misses about one case in four billion.
- That a crash in `build` or `say` leaves the old bank or announcement, or the whole new one.
