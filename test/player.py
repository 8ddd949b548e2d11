#!/usr/bin/env python3
"""Checks the built program against a player, a fade and a greedy coder that follow README.md."""

import array
import io
import os
import pathlib
import random
import subprocess
import wave

import bank_file
import voice

SMALL_MOVES = [
    0, 1, 2, 3, 4, 6, 8, 11, 15, 20, 27, 36, 48, 65, 88, 119,
    161, 217, 293, 396, 534, 721, 974, 1315, 1775, 2396, 3234, 4366, 5894, 7957, 10742, 14502,
]
REST = (0, 0)


def advance(state, code):
    level, step = state
    move = 2 * SMALL_MOVES[step] + 2 if code & 2 else SMALL_MOVES[step]
    level += -move if code & 1 else move
    step += 2 if code & 2 else -1
    return min(max(level, -32768), 32767), min(max(step, 0), 31)


def states(packed):
    """The decoder's state before the first code, and after each."""
    visited = [REST]
    for byte in packed:
        for shift in (0, 2, 4, 6):
            visited.append(advance(visited[-1], byte >> shift & 3))
    assert visited[-1] == REST
    return visited


def play(packed):
    return [level for level, _ in states(packed)[1:]]


def faded(recording):
    length = voice.RATE // 200
    distances = (min(at, len(recording) - 1 - at) for at in range(len(recording)))
    return [int(sample * min(d, length) / length) for sample, d in zip(recording, distances)]


def play_greedily(recording):
    state = REST
    for sample in recording:
        state = min((advance(state, code) for code in range(4)), key=lambda s: abs(s[0] - sample))
        yield state[0]


def squared_error(played, recording):
    return sum((level - sample) ** 2 for level, sample in zip(played, recording))


def largest_jump(levels):
    return max(abs(second - first) for first, second in zip(levels, levels[1:]))


def run(*arguments):
    command = [os.environ["PROGRAM"], *arguments]
    return subprocess.run(command, check=True, stdout=subprocess.PIPE).stdout


def listen(bank, *names):
    with wave.open(io.BytesIO(run("say", bank, *names, "-o", "-"))) as file:
        assert file.getparams()[:3] == (1, 2, voice.RATE)
        return list(array.array("h", file.readframes(file.getnframes())))


noise = random.Random(1)
recordings = {
    "mamonaku": voice.speak("mamonaku"),
    "cut-off": voice.speak("osaka")[1000:4000],
    "noise": [noise.randint(-32768, 32767) for _ in range(5001)],
    "shrill": [32767, -32768] * 5000,
    "pinned": [-32768] * 999,
    "click": [32767],
    "silent": [0],
}
# These stop all through a word, so they're cut off at many levels and slopes.
word = voice.speak("chiba")
cuts = {f"cut-{end}": word[end - 200:end] for end in range(200, len(word), 29)}
cuts["last-vowel"] = recordings["mamonaku"][:12155]
# These never come near silence, and some are too short to fade fully in.
offsets = {
    f"offset-{at}": [noise.randint(-32768, 32767)] * noise.randint(1, 400) for at in range(100)
}
everything = recordings | cuts | offsets
for name, recording in everything.items():
    voice.save(f"{name}.wav", recording)
run("build", *(f"{name}.wav" for name in everything), "-o", "bank")

fragments = bank_file.read("bank")
assert list(fragments) == list(everything)
alone = {name: play(codes) for name, codes in fragments.items()}
for name, recording in everything.items():
    assert 0 <= len(alone[name]) - len(recording) <= 54, name
    last_level, last_step = states(fragments[name])[len(recording)]
    limit = max(abs(last_level), SMALL_MOVES[last_step])
    assert all(abs(level) <= limit for level in alone[name][len(recording):]), name
    target = faded(recording)
    greedy_error = squared_error(play_greedily(target), target)
    assert squared_error(alone[name], target) <= greedy_error, name

# A word that has faded out isn't followed by anything that could be heard.
assert max(map(abs, alone["mamonaku"][len(recordings["mamonaku"]):]), default=0) < 100

# No take clicks at a join, wherever it's cut. After its voice it falls no faster than from full
# scale to silence in 5 ms.
for name, recording in (cuts | offsets).items():
    jump = largest_jump(alone[name][len(recording) - 1:] + [0])
    assert jump <= 32768 / (voice.RATE * 0.005), (name, jump)

# These slots are tiny, or just too small for a tail, or end near a seam of the search.
for slot in (1, 2, 13, 50, 53, 1024, 1057, 3160):
    takes = recordings if slot > 100 else everything
    files = [f"{name}.wav" for name in takes]
    report = run("build", *files, "--max-bytes", str(slot), "-o", "slot.bank").decode().splitlines()
    table, cut_lines = report[:1 + len(takes)], report[1 + len(takes):]
    kept = {name: int(samples) for name, samples, *_ in map(str.split, table[1:])}
    assert cut_lines == [
        f"{name}: cut from {len(takes[name])} to {kept[name]} samples"
        for name in takes if len(fragments[name]) > slot
    ]
    for name, codes in bank_file.read("slot.bank").items():
        assert kept[name] <= len(play(codes)) <= 4 * slot, (name, slot)
        assert codes == fragments[name] or len(fragments[name]) > slot, (name, slot)

    # The table and the bank are just what a sound editor would have led to.
    os.makedirs("edited", exist_ok=True)
    for name, recording in takes.items():
        voice.save(f"edited/{name}.wav", recording[:kept[name]])
    by_hand = run("build", *(f"edited/{file}" for file in files), "-o", "edited.bank")
    assert by_hand.decode().splitlines() == table
    assert pathlib.Path("edited.bank").read_bytes() == pathlib.Path("slot.bank").read_bytes()

# Every fragment comes after every other.
names = [name for first in recordings for second in recordings for name in (first, second)]
expected = [level for name in names for level in alone[name]]
assert play(run("say", "bank", *names, "--codes", "-o", "-")) == expected
assert listen("bank", *names) == expected

# The proofs take the program's decoder as given, and a coder doesn't use every code at every step.
# So this bank is made here, of codes that wander over all of them.
codes, state, tried = [], REST, set()
while len(tried) < 4 * len(SMALL_MOVES) or state != REST or len(codes) % 4:
    level, step = state
    if len(tried) < 4 * len(SMALL_MOVES):
        code = noise.choice([0, 0, 1, 1, 2, 3])
        if abs(level) + 2 * SMALL_MOVES[step] + 2 < 32768:  # Saturating could hide a wrong move.
            tried.add((step, code))
    else:
        reach = sum(SMALL_MOVES[:step + 1]) + (step > 0)
        code = 2 * (abs(level) > reach) + (level > 0)
    codes.append(code)
    state = advance(state, code)

packed = bytes(sum(codes[at + i] << 2 * i for i in range(4)) for at in range(0, len(codes), 4))
bank_file.write("wander.bank", {"wander": packed})
assert listen("wander.bank", "wander") == play(packed)

# An older bank may have an empty fragment, which plays as nothing.
bank_file.write("hollow.bank", {"empty": b""})
assert listen("hollow.bank", "empty") == []
assert listen("hollow.bank", "+1", "empty", "+1") == [0] * 32

# An older bank may have a name in Shift JIS, with its bad bytes escaped. It still plays, and isn't
# taken for another.
bank_file.write("legacy.bank", {"\U0010fe90V": packed})
assert listen("legacy.bank", b"\x90V") == play(packed)
other = [os.environ["PROGRAM"], "say", "legacy.bank", b"\x91V", "-o", "-"]
assert subprocess.run(other, capture_output=True).returncode == 1
