#!/usr/bin/env python3
"""Checks `timetable` on drawn wordings and rows, against a model that follows README.md."""

import decimal
import os
import pathlib
import random
import re
import subprocess
import unicodedata

import bank_file
import voice

draw = random.Random(1)
BLANKS = " \u3000\t\r\n"
PLAIN = ["a", "じ", "し\u3099", "+7", "+5", "+60", "\U0010fe90", "empty"]
IN_CELLS = ["a", "し", "し\u3099", "5", "[a]", "{x}", 'a,"a']
ATTACHED = [("", ""), ("+", ""), ("", "\u3099")]
DITTO = re.compile(r"[ \u3000\t]*(\r?\n|,.*\n)")
TIMES = ["9:05", "09:00", "24:05:59", "0:00", "29:59"]


def nfc(text):
    return unicodedata.normalize("NFC", text)


def run(*arguments):
    return subprocess.run([os.environ["PROGRAM"], *arguments], capture_output=True)


def seconds(samples):
    """As `list` shows them, which rounds an exact half up."""
    exact = decimal.Decimal(samples / voice.RATE)
    return exact.quantize(decimal.Decimal("0.001"), decimal.ROUND_HALF_UP)


def split(text):
    return re.findall(f"[^{BLANKS}]+", text)


def is_pause(word):
    return re.fullmatch(r"\+[1-9][0-9]*", word) and int(word) <= 60000


def expand(wording, cells):
    """The row's words, and whether a column, a cell or a time is at fault."""
    words, is_bad = [], False
    for part in re.findall(r"\[.*?\]|[^\[]+", wording):
        used = re.findall(r"\{(\w+)", part)
        is_bad |= any(column not in cells for column in used)
        if not all(cells.get(column) for column in used):
            if part.startswith("["):
                continue
            is_bad = True
        for word in split(part.strip("[]")):
            slot = re.fullmatch(r"(.*)\{(\w+)(?:/(.+)|(:time))?\}(.*)", word)
            if not slot:
                words.append(word)
                continue
            prefix, column, between, is_time, suffix = slot.groups()
            cell = cells.get(column, "")
            if not is_time:
                for at, each in enumerate(split(cell)):
                    words += [between] * bool(at and between) + [prefix + each + suffix]
            elif time := re.fullmatch(r"([012]?[0-9]):([0-5][0-9])(:[0-5][0-9])?", cell):
                hour, minute = int(time[1]), int(time[2])
                words += [f"{hour % 24}時"] + [f"{minute}分"] * (minute > 0)
            else:
                is_bad = True
    return [nfc(word) for word in words], is_bad or not words


def sometimes(usual, rare):
    return draw.choice(rare if draw.random() < mistakes else usual)


def gap(blanks=" \u3000\t", least=0):
    return "".join(draw.choices(blanks, k=draw.randint(least, 2)))


def draw_word(columns):
    prefix, suffix = draw.choice(ATTACHED)
    slot = sometimes(columns, "z") + draw.choice(["", "/a", "/+9"])
    return draw.choice([sometimes(PLAIN, ["b", "+0"]), f"{prefix}{{{slot}}}{suffix}", "{t:time}"])


def draw_wording():
    def words(columns):
        return gap(least=1).join(draw_word(columns) for _ in range(draw.randint(1, 3)))
    return " ".join(draw.choice([words("x"), f"[{words('xy')}]"]) for _ in range(draw.randint(1, 4)))


def draw_cell(counts):
    count = sometimes(counts, [0])
    return gap(BLANKS, 1).join(sometimes(IN_CELLS, ["c", "d"]) for _ in range(count))


def csv_line(cells, line, dittos):
    """Adds `line` to `dittos` if one of the row's quotes may be a ditto mark."""
    def spelled(cell):
        if re.search('[",\r\n]', cell) or draw.random() < 0.3:
            while DITTO.match(inside := gap(BLANKS) + cell + gap(BLANKS)):
                if draw.random() < mistakes:
                    dittos.append(line)
                    break
            cell = '"' + inside.replace('"', '""') + '"'
        return gap() + cell + gap()
    return ",".join(map(spelled, cells)) + draw.choice(["\n", "\r\n"])


known = {nfc(prefix + word + suffix) for word in IN_CELLS for prefix, suffix in ATTACHED}
known |= {"0時", "5時", "9時", "5分", "59分"}
for name in sorted(known):
    voice.save(f"{name}.wav", [draw.randint(-9000, 9000) for _ in range(draw.randint(1, 99))])
assert run("build", *(f"{name}.wav" for name in known), "-o", "bank").returncode == 0

# An older build saved U+10FE90 with each of its bytes escaped, and allowed empty fragments.
older = {"\U0010fef4\U0010fe8f\U0010feba\U0010fe90": bytes(3), "empty": b""}
bank_file.write("bank", bank_file.read("bank") | older)
known |= {"\U0010fe90", "empty"}

accepted = 0
for day in range(400):
    mistakes = draw.choice([0, 0.02, 0.2])
    wordings = {name: draw_wording() for name in "pqr"}
    header = ["id", "wording", "x", "y", "t"] + [""] * draw.randint(0, 3)
    draw.shuffle(header)
    dittos = []
    text = draw.choice(["", "\ufeff"]) + csv_line(header, 1, dittos)
    announcements, seen, bad, missing = {}, set(), [], {}
    for number in range(draw.randint(1, 5)):
        if draw.random() < mistakes:
            text += csv_line([""] * draw.randint(1, 2), text.count("\n") + 1, dittos)
        line = text.count("\n") + 1
        cells = {
            "id": sometimes([f"{number}M"], ["0m", "a.b", ""]),
            "wording": sometimes("pqr", "Ps"),
            "x": draw_cell([1, 3]),
            "y": draw_cell([0, 1, 2]),
            "t": sometimes(TIMES, ["", "30:00", "9:5"]),
            "": draw.choice(["", "spare"]),
        }
        text += csv_line([cells[column] for column in header], line, dittos)
        row_id = cells["id"]
        words, is_bad = expand(wordings.get(cells["wording"], ""), cells)
        if is_bad or not re.fullmatch(r"[\w-]{1,64}", row_id, re.A) or row_id.lower() in seen:
            bad.append((str(line), row_id))
        seen.add(row_id.lower())
        for word in words:
            if word not in known and not is_pause(word):
                missing.setdefault(word, row_id)
        announcements[row_id] = words

    pathlib.Path("day.csv").write_bytes(text.encode())
    pathlib.Path("wordings").write_bytes("".join(f"{n}:{w}\n" for n, w in wordings.items()).encode())
    flags, extension = draw.choice([([], "wav"), (["--codes"], "codes")])
    folder = pathlib.Path(f"day{day}")
    done = run("timetable", "bank", "wordings", "day.csv", "-o", folder, *flags)
    context = (wordings, text, done)
    if dittos or bad or missing:
        assert (done.returncode, done.stdout) == (1, b"") and not folder.exists(), context
        if dittos:
            assert re.fullmatch(f".*: line {dittos[0]}: .*ditto mark\n", done.stderr.decode()), context
            continue
        said = re.findall(r'line (\d+): id "(.*?)": (?:missing from the bank: (.*))?', done.stderr.decode())
        assert [(line, row_id) for line, row_id, name in said if not name] == bad, context
        assert [(name, row_id) for _, row_id, name in said if name] == list(missing.items()), context
        continue

    accepted += 1
    listing = ""
    for row_id, words in announcements.items():
        output = run("say", "bank", *words, "-o", "-", *flags).stdout
        assert (folder / f"{row_id}.{extension}").read_bytes() == output, context
        samples = 4 * len(output) if flags else (len(output) - 44) // 2
        listing += f"{row_id}\t{seconds(samples)}\t{' '.join(words)}\n"
    assert (done.returncode, done.stdout.decode(), done.stderr) == (0, listing, b""), context
    assert len(list(folder.iterdir())) == len(announcements), context

assert 100 < accepted < 300
