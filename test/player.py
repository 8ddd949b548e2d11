#!/usr/bin/env python3
"""Checks the built program against a player, a fade and a greedy coder that follow README.md."""

import array
import io
import os
import pathlib
import random
import subprocess
import unittest
import wave

import bank_file
import voice

SMALL_MOVES = [
    0, 1, 2, 3, 4, 6, 8, 11, 15, 20, 27, 36, 48, 65, 88, 119,
    161, 217, 293, 396, 534, 721, 974, 1315, 1775, 2396, 3234, 4366, 5894, 7957, 10742, 14502,
]
REST = (0, 0)


def advance(state, code):
    level, step = state
    move = 2 * SMALL_MOVES[step] + 2 if code & 2 else SMALL_MOVES[step]
    level += -move if code & 1 else move
    step += 2 if code & 2 else -1
    return min(max(level, -32768), 32767), min(max(step, 0), 31)


def states(packed):
    """The decoder's state before the first code, and after each."""
    visited = [REST]
    for byte in packed:
        for shift in (0, 2, 4, 6):
            visited.append(advance(visited[-1], byte >> shift & 3))
    assert visited[-1] == REST
    return visited


def play(packed):
    return [level for level, _ in states(packed)[1:]]


def faded(recording):
    length = voice.RATE // 200
    distances = (min(at, len(recording) - 1 - at) for at in range(len(recording)))
    return [int(sample * min(d, length) / length) for sample, d in zip(recording, distances)]


def play_greedily(recording):
    state = REST
    for sample in recording:
        state = min((advance(state, code) for code in range(4)), key=lambda s: abs(s[0] - sample))
        yield state[0]


def squared_error(played, recording):
    return sum((level - sample) ** 2 for level, sample in zip(played, recording))


def largest_jump(levels):
    return max(abs(second - first) for first, second in zip(levels, levels[1:]))


def run(*arguments):
    command = [os.environ["PROGRAM"], *arguments]
    return subprocess.run(command, check=True, stdout=subprocess.PIPE).stdout


def listen(bank, *names):
    with wave.open(io.BytesIO(run("say", bank, *names, "-o", "-"))) as file:
        assert file.getparams()[:3] == (1, 2, voice.RATE)
        return list(array.array("h", file.readframes(file.getnframes())))


def wandering_codes(draw):
    """Packed codes that try every code at every step, and then come to rest."""
    codes, state, tried = [], REST, set()
    while len(tried) < 4 * len(SMALL_MOVES) or state != REST or len(codes) % 4:
        level, step = state
        if len(tried) < 4 * len(SMALL_MOVES):
            code = draw.choice([0, 0, 1, 1, 2, 3])
            # Saturating could hide a wrong move.
            if abs(level) + 2 * SMALL_MOVES[step] + 2 < 32768:
                tried.add((step, code))
        else:
            reach = sum(SMALL_MOVES[:step + 1]) + (step > 0)
            code = 2 * (abs(level) > reach) + (level > 0)
        codes.append(code)
        state = advance(state, code)
    return bytes(sum(codes[at + i] << 2 * i for i in range(4)) for at in range(0, len(codes), 4))


def build(folder, takes, bank, *options):
    """Saves the takes in a folder, codes them into a bank, and returns the report's lines."""
    os.makedirs(folder, exist_ok=True)
    files = [f"{folder}/{name}.wav" for name in takes]
    for file, recording in zip(files, takes.values()):
        voice.save(file, recording)
    return run("build", *files, *options, "-o", bank).decode().splitlines()


noise = random.Random(1)
RECORDINGS = {
    "mamonaku": voice.speak("mamonaku"),
    "cut-off": voice.speak("osaka")[1000:4000],
    "noise": [noise.randint(-32768, 32767) for _ in range(5001)],
    "shrill": [32767, -32768] * 5000,
    "pinned": [-32768] * 999,
    "click": [32767],
    "silent": [0],
}
# These stop all through a word, so they're cut off at many levels and slopes.
WORD = voice.speak("chiba")
CUTS = {f"cut-{end}": WORD[end - 200:end] for end in range(200, len(WORD), 29)}
CUTS["last-vowel"] = RECORDINGS["mamonaku"][:12155]
# These never come near silence, and some are too short to fade fully in.
OFFSETS = {
    f"offset-{at}": [noise.randint(-32768, 32767)] * noise.randint(1, 400) for at in range(100)
}
EVERYTHING = RECORDINGS | CUTS | OFFSETS
WANDER = wandering_codes(noise)


class BuiltBank(unittest.TestCase):
    @classmethod
    def setUpClass(cls):
        build("takes", EVERYTHING, "bank")
        cls.fragments = bank_file.read("bank")
        cls.alone = {name: play(codes) for name, codes in cls.fragments.items()}

    def test_it_has_each_recording_in_order(self):
        assert list(self.fragments) == list(EVERYTHING)

    def test_every_tail_is_short_and_quiet(self):
        for name, recording in EVERYTHING.items():
            assert 0 <= len(self.alone[name]) - len(recording) <= 54, name
            last_level, last_step = states(self.fragments[name])[len(recording)]
            limit = max(abs(last_level), SMALL_MOVES[last_step])
            assert all(abs(level) <= limit for level in self.alone[name][len(recording):]), name

    def test_no_coding_is_worse_than_the_greedy_one(self):
        for name, recording in EVERYTHING.items():
            target = faded(recording)
            greedy_error = squared_error(play_greedily(target), target)
            assert squared_error(self.alone[name], target) <= greedy_error, name

    def test_nothing_can_be_heard_after_a_word_that_has_faded_out(self):
        tail = self.alone["mamonaku"][len(RECORDINGS["mamonaku"]):]
        assert max(map(abs, tail), default=0) < 100

    def test_no_take_clicks_at_a_join_wherever_it_is_cut(self):
        # After its voice it falls no faster than from full scale to silence in 5 ms.
        for name, recording in (CUTS | OFFSETS).items():
            jump = largest_jump(self.alone[name][len(recording) - 1:] + [0])
            assert jump <= 32768 / (voice.RATE * 0.005), (name, jump)

    def test_every_fragment_sounds_the_same_after_every_other(self):
        names = [name for first in RECORDINGS for second in RECORDINGS for name in (first, second)]
        expected = [level for name in names for level in self.alone[name]]
        assert play(run("say", "bank", *names, "--codes", "-o", "-")) == expected
        assert listen("bank", *names) == expected

    def test_a_slot_cuts_just_what_is_too_long_as_a_sound_editor_would(self):
        # These slots are tiny, or just too small for a tail, or end near a seam of the search.
        for slot in (1, 2, 13, 50, 53, 1024, 1057, 3160):
            with self.subTest(slot=slot):
                self.check_slot(slot, RECORDINGS if slot > 100 else EVERYTHING)

    def check_slot(self, slot, takes):
        report = build("takes", takes, "slot.bank", "--max-bytes", str(slot))
        table, cut_lines = report[:1 + len(takes)], report[1 + len(takes):]
        kept = {name: int(samples) for name, samples, *_ in map(str.split, table[1:])}
        assert cut_lines == [
            f"{name}: cut from {len(takes[name])} to {kept[name]} samples"
            for name in takes if len(self.fragments[name]) > slot
        ]
        for name, codes in bank_file.read("slot.bank").items():
            assert kept[name] <= len(play(codes)) <= 4 * slot, name
            assert codes == self.fragments[name] or len(self.fragments[name]) > slot, name

        edited = {name: recording[:kept[name]] for name, recording in takes.items()}
        assert build("edited", edited, "edited.bank") == table
        assert pathlib.Path("edited.bank").read_bytes() == pathlib.Path("slot.bank").read_bytes()


class HandMadeBanks(unittest.TestCase):
    def test_the_decoder_agrees_on_every_code_at_every_step(self):
        # The proofs take the program's decoder as given, and a coder doesn't use all of it.
        bank_file.write("wander.bank", {"wander": WANDER})
        assert listen("wander.bank", "wander") == play(WANDER)

    def test_an_older_banks_empty_fragment_plays_as_nothing(self):
        bank_file.write("hollow.bank", {"empty": b""})
        assert listen("hollow.bank", "empty") == []
        assert listen("hollow.bank", "+1", "empty", "+1") == [0] * 32

    def test_an_older_banks_name_in_shift_jis_is_found_by_just_its_own_bytes(self):
        bank_file.write("legacy.bank", {"\U0010fe90V": WANDER})  # The bad byte is escaped.
        assert listen("legacy.bank", b"\x90V") == play(WANDER)
        other = [os.environ["PROGRAM"], "say", "legacy.bank", b"\x91V", "-o", "-"]
        assert subprocess.run(other, capture_output=True).returncode == 1


unittest.main()
