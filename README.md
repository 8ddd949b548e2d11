# ekiphrase

A railway builds its announcements from recorded station names, times and stock phrases. ekiphrase codes those recordings at two bits a sample, and saves them as the fragments of a phrase bank. Each fragment ends with a short tail that brings the decoder back to rest, so an announcement is just its fragments' bytes, one after another, with no clicks between them.

## Making an announcement
Run the examples in order, from the top of the project. First build the program, with `stet build -o tmp/ekiphrase`. The script test/voice.py makes stand-in recordings.

    $ python3 test/voice.py tmp/voice mamonaku shinjuku desu
    $ tmp/ekiphrase build tmp/voice/*.wav -o tmp/line.bank
    fragment  samples  tail   greedy  searched  used
    desu         6240     4  15.2 dB   24.0 dB  searched
    mamonaku    12640     4  16.4 dB   21.5 dB  searched
    shinjuku    11040     4  22.3 dB   26.5 dB  searched
    $ tmp/ekiphrase list tmp/line.bank
    fragment  seconds  bytes
    desu        0.390   1561
    mamonaku    0.790   3161
    shinjuku    0.690   2761
    3 fragments at 16000 Hz
    $ tmp/ekiphrase say tmp/line.bank mamonaku +300 shinjuku desu -o tmp/arrival.wav
    $ tmp/ekiphrase say tmp/line.bank mamonaku shibuya desu -o tmp/next.wav
    ekiphrase: missing from tmp/line.bank: shibuya

`build` takes mono 16-bit PCM WAV files at one sample rate, and refuses any others. It names each fragment after its file, so 新宿.wav is 新宿. It fades each recording in and out over 5 ms, without changing the file, so leave that much silence around a voice to keep all of it. It then codes the recording twice, once greedily and once by searching ahead, and uses the searched coding if it's no worse. The table shows each coding's signal-to-noise ratio against the faded recording, tail included.

`say` joins fragments into a WAV file. The word `+N` is a pause of N milliseconds, from `+1` to `+60000`, unless the bank has a fragment of that name. With `--codes` it writes the joined codes for a player instead, and with `-o -` it writes to standard output.

`build` writes a whole new bank, and only replaces an old bank or an empty file. `say` needs `--replace` to replace a file that isn't empty, and never replaces a bank. It can't tell a recording from an old announcement, so `--replace` will replace either.

The exit code is 1 if an input, an announcement or an output is refused. It's 2 for a wrong command line, or a file that can't be read or written.

## Announcing a timetable
`timetable` makes an announcement for each row of a CSV file, by filling in one of your wordings.

    $ python3 test/voice.py tmp/words まもなく 3番線 12番線 に 9時 0時 5分 発 停車駅は 新宿 中野 です
    $ tmp/ekiphrase build tmp/words/*.wav -o tmp/words.bank > /dev/null
    $ echo 'arrive: まもなく +300 {platform}番線 に {departs:time} 発 [停車駅は {stops/+200} です]' > tmp/wordings.txt
    $ echo 'id,wording,platform,departs,stops' > tmp/day.csv
    $ echo '901M,arrive,3,09:05,新宿 中野' >> tmp/day.csv
    $ echo '2359M,arrive,12,24:00,' >> tmp/day.csv
    $ tmp/ekiphrase timetable tmp/words.bank tmp/wordings.txt tmp/day.csv -o tmp/monday
    901M	1.882	まもなく +300 3番線 に 9時 5分 発 停車駅は 新宿 +200 中野 です
    2359M	1.021	まもなく +300 12番線 に 0時 発

This writes 901M.wav and 2359M.wav into tmp/monday, or .codes files with `--codes`, and then prints each row's id, seconds and words. The folder has to be missing or empty. Without `-o`, it only checks the timetable and prints the rows.

Each line of the wordings has a distinct one-word name, a colon and words. The timetable has distinct column names, which include `id` and `wording`. An id is 1 to 64 ASCII letters, digits, `-` or `_`, and no two may be equal, ignoring case. Both files are UTF-8, with or without a byte order mark, and are taken in Unicode's form NFC. Blank lines, wordings' lines that begin with `#` and empty rows are skipped.

| In a wording | Gives |
|-|-|
| `word` | A fragment or a pause. |
| `{column}` | The words of the row's cell. Text that touches the braces is attached to each. A word has one pair of braces at most. |
| `{column/WORD}` | The same, with WORD between them. |
| `{column:time}` | `9時 5分` for 9:05, 09:05 or 09:05:30, and `9時` for 9:00. Hours run to 29, and from 24 they lose 24. No text can be attached. |
| `[…]` | What's inside, or nothing if any cell that it uses is empty. Brackets separate words, and don't nest. |

A malformed file is refused at its first problem. Otherwise one run reports each missing fragment once, and each bad row, and then creates and prints nothing. A row is bad if its id is bad or repeated, its wording is unknown or uses a column that isn't there, a cell that's used outside brackets is empty, a time is bad, it comes to no words, or `say` would refuse them.

If a run is stopped or can't write a file, the files that it has finished stay, though their rows aren't printed. Remove the whole folder before you try again, as with `rm -r tmp/monday`, because Ctrl-C can leave a hidden file there, which `rm tmp/monday/*` misses.

## Fitting a player's slots
With `--max-bytes N`, from 1 to 1000000000, no fragment has more than N of the bytes that `list` shows.

    $ tmp/ekiphrase build tmp/voice/*.wav --max-bytes 3000 -o tmp/slots.bank
    fragment  samples  tail   greedy  searched  used
    desu         6240     4  15.2 dB   24.0 dB  searched
    mamonaku    11986    14  16.2 dB   21.3 dB  searched
    shinjuku    11040     4  22.3 dB   26.5 dB  searched
    mamonaku: cut from 12640 to 11986 samples

A recording whose fragment would be longer loses its end, even if only its tail is too long, and what's left is faded and coded like any other. Its file isn't changed. A byte holds four samples, and the tail is in the slot too, so it keeps the most samples that fit with their tail. Tails vary in length, so the fragment may have fewer than N bytes, and nothing pads it.

## Writing a player
The decoder has a `level`, from -32,768 to 32,767, and a `step`, from 0 to 31. Both stop at the ends of their ranges, and both are 0 at rest. A byte holds four codes, lowest bits first, and the level after each code is a sample. Zero bytes between fragments play silence, and a pause of N milliseconds is N × rate / 4000 of them, rounded up.

| Code | Adds to the level | Adds to the step |
|-|-|-|
| 0 | `move[step]` | -1 |
| 1 | `-move[step]` | -1 |
| 2 | `2 * move[step] + 2` | 2 |
| 3 | `-(2 * move[step] + 2)` | 2 |

    move = 0 1 2 3 4 6 8 11 15 20 27 36 48 65 88 119
           161 217 293 396 534 721 974 1315 1775 2396 3234 4366 5894 7957 10742 14502

The bank's layout is at the top of src/bank.stet. Its names are UTF-8 in NFC, apart from those of the older banks under [Limits](#limits).

## What's proved
The proofs join up, from the samples that `build` reads to the announcements that `say` and `timetable` make.

### Coding
- A decoder that starts a fragment at rest ends it at rest. For a fragment that's read from a bank, this is checked each time the bank is loaded.
- A tail adds at most 54 samples (3.4 ms at 16 kHz). It goes no further from silence than the voice's last level or the smallest move that the decoder could make there, whichever is larger.
- The chosen coding covers the whole faded recording. It's the searched one just when that has no more squared error than the greedy one, with the tail and without. The greedy coder always takes a code that lands nearest the sample.
- The fade follows the rule in NOTES.md. The first and last samples become 0, none gets louder, and none changes that's 5 ms or more from both ends.
- With `--max-bytes N`, each recording keeps its longest start whose fragment has no more than N bytes, and a cut one keeps at least 4 × N - 54 samples. Nothing is cut without the option, a fragment that already fits is unchanged, and the option has no bearing on whether a recording is refused as it's read and coded.

### Banks
- The bank that `build` saves has the recordings' rate, the chosen coding of each under its name, and nothing else. Each fragment has at least one sample of its recording, however small the slot. Nothing is saved if any recording is refused.
- Every saved name is UTF-8. If the file has an extension, the name is byte for byte the NFC form of the file's name, without its folder or its last extension.
- A bank's file gives back the rate, the names and the codes that were put in it, in order. It's refused unless it ends with the CRC-32 of the rest, so any one changed byte is caught.

### Announcements
- `say` writes only the announcement that was asked for, once, from the bank that it read. That's the codes of the fragments and pauses in order, or a WAV file that reads back as the bank's rate and the samples that each plays by itself.
- `say` writes nothing if a fragment is missing or the bank is refused. Otherwise, once it has read the bank, it goes on to the output, unless the announcement is too long for a WAV file.
- The pauses are just `+1` to `+60000`, and have the length that's given above. Each is pure silence, and changes nothing around it.
- `timetable` creates nothing and prints no row unless every id is well formed and distinct, and every row's wording is known, was filled in with no fault, and gave words that `say` would accept. The check of the rows refuses nothing else.
- Each file that `timetable` saves is named after a row's id, and is byte for byte what `say` makes of that row's words. With `-o`, it prints just the rows that it has saved, once all are saved.

### Your files
- Only `build`, `say` and `timetable` save files. `build` and `say` first check that the output isn't one of their inputs, and print nothing else to standard output if it's going there.
- Just before `build` replaces an ordinary file, it has seen that the file is empty or begins as a bank.
- Just before `say` replaces one, it has seen that the file is empty, or that it doesn't begin as a bank and `--replace` was given. An output that names a standard stream gets no such look.
- `timetable` saves only into a folder that it has seen to be empty, and only by a call that fails if the name is taken.

No input can cause an overflow or a bad index in the program's own code.

### Where the proofs stop
- There are two gaps during a save. `build` and `say` look at the old file and then save, so a file that another program puts there in between is still replaced, unless `say` found the name new. And on a disk with neither hard links nor a rename that refuses to replace, such as some shared folders, `say` or `timetable` could replace a file that another program has only just created.
- The proofs start from the parsed command line, and end where the bytes are handed over to be saved or printed. They rely on the claims of Stet's libraries.
- They say what a command may write, but not that it always succeeds on good input, or has enough memory.
- They take as given the decoder's moves, the name of a file with no extension, the samples in a WAV file that hasn't the plain 44-byte header, how a printed word reaches `say` as an argument, the line that's printed for a row, and which outputs are standard streams.
- Three things are checked as the program runs: that the search's levels stay in range, that each row has an `id` and a `wording` cell, and that a good row's announcement can be made.

## What's only tested
- The decoder is the one described above. test/player.py compares it with a player of its own, for every code at every step, and checks built banks with that player.
- The search finds good codes for synthetic voices, though it doesn't promise the best. It's compared with the greedy coder and with a plain version, and the seams between its windows may add no more than 3% to the error.
- The fade is enough to stop a click. On a word that's cut at many places, and on DC offsets, the level after the voice falls no faster than from full scale to silence in 5 ms.
- Wordings, CSV and times are read and filled in as described, every problem is reported, and a lone ditto mark can't swallow a row. test/timetable.py checks 400 drawn timetables against a model of its own and against `say`.
- `build` accepts good recordings, with a slot or other WAV headers too, and refuses those that are truncated, unfinished or in another format. A bank that's cut short is refused.
- Each command does write where it's allowed to, and an announcement's file gets the bytes that were made for it. The command line, the messages and the reports are only tested too.
- A crash in `build` or `say` leaves the old file or the whole new one. Only one of two runs of `timetable` gets a folder, and a full disk leaves no part of a file in it.

## Limits
**Sound.** The decoder follows high frequencies poorly, so record at a high rate. One bright voice came out 5 dB above the noise at 8 kHz, 11 dB when resampled to 16 kHz, and 22 dB at 48 kHz.

**Recordings.** A recording with no samples is refused, but `build` won't notice a take in which nothing was said. A file is checked whole, even if a slot would cut off its flaw. An unfinished one gets through if the samples that its header doesn't count are all zero, or happen to spell a chunk or a tag.

**Names.** `build` refuses a recording whose name isn't UTF-8, or has a private-use character from U+10FE80 to U+10FEFF. Its folder and extension don't matter.

**Banks.** Older versions saved both kinds of name with escapes, which src/names.stet explains. Those fragments are still found by the bytes of their files' names. An older bank may also have an empty fragment, which plays as nothing. In another program's bank, a name isn't found if it's not in NFC or has one of those private-use characters, which `list` also shows wrongly. The checksum misses about one in four billion cases of damage to several bytes.

**Spreadsheets.** Any number of columns may have no name. No wording can use those, but every row needs a cell for each. A quoted cell may run over lines, but it's then malformed if the first thing in it, apart from spaces, full-width spaces and tabs, is a comma or a line break, since its quote may be a ditto mark. That holds in every column, used or not. Other stray quotes can still join rows: `"rapid` in one row's note and `late"` in the next make one cell, and the second row gets no announcement.

**Outputs.** `say` needs no `--replace` for a pipe, a device or standard output. What it writes to standard output goes wherever the shell has sent it, even into another bank, and the commands' tables can even go onto the end of an input. A timetable's files are only safe from a power cut once its rows have been printed.

**Speed.** On four cores with AVX-512, four hours of 16 kHz speech in 10,000 files takes about 4 seconds to code. One announcement from that bank takes 0.2 seconds, and 2,000 of 30 seconds each take about 3. Cutting is slower, because `build` codes what's left again for each sample that gives way to the tail, about 15 times in a sound and 55 at most. Cutting the last tenth from each of 10,000 words takes 25 seconds in place of 2.
