"""Makes stand-in recordings, in a buzzy synthetic voice that reads romaji.

Usage: python3 voice.py FOLDER WORD...
"""

import array
import math
import pathlib
import random
import sys
import wave

RATE = 16000
FORMANTS = {
    "a": (850, 1400, 2900),
    "i": (330, 2700, 3400),
    "u": (370, 1600, 2800),
    "e": (520, 2300, 3000),
    "o": (500, 900, 2900),
}
HUM = (260, 1100, 2500)
HISSED = "cfhkpstz"


def resonate(signal, frequency, bandwidth):
    radius = math.exp(-math.pi * bandwidth / RATE)
    pull = 2 * radius * math.cos(2 * math.pi * frequency / RATE)
    out = [0.0, 0.0]
    for x in signal:
        out.append(x + pull * out[-1] - radius * radius * out[-2])
    return out[2:]


def shaped(signal, peak):
    """Scales a sound to a peak, and fades it in and out over 20 ms."""
    gain = peak / max(map(abs, signal))
    fade = RATE // 50
    return [round(x * gain * min(1, i / fade, (len(signal) - i) / fade)) for i, x in enumerate(signal)]


def voiced(formants, pitch, seconds):
    # The slope of the airflow through vocal folds that are open for 60% of each cycle.
    phases = (i * pitch / RATE % 1 / 0.6 for i in range(int(seconds * RATE)))
    signal = [2 * t - 3 * t * t if t < 1 else 0 for t in phases]
    for frequency in formants:
        signal = resonate(signal, frequency, 60 + frequency / 20)
    return signal


def speak(word):
    noise = random.Random(word)
    samples = []
    for at, letter in enumerate(word):
        pitch = 250 - 60 * at / len(word)
        if letter in FORMANTS:
            samples += shaped(voiced(FORMANTS[letter], pitch, 0.14), 20000)
        elif letter in HISSED:
            hiss = [noise.gauss(0, 1) for _ in range(RATE // 20)]
            samples += shaped(resonate(hiss, 4500, 2000), 2500)
        else:
            samples += shaped(voiced(HUM, pitch, 0.06), 6000)
    return samples


def save(path, samples):
    with wave.open(str(path), "wb") as file:
        file.setparams((1, 2, RATE, 0, "NONE", ""))
        file.writeframes(array.array("h", samples).tobytes())


if __name__ == "__main__":
    folder = pathlib.Path(sys.argv[1])
    folder.mkdir(parents=True, exist_ok=True)
    for word in sys.argv[2:]:
        save(folder / f"{word}.wav", speak(word))
