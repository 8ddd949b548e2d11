"""Reads and writes a bank's file, as the top of src/bank.stet lays it out."""

import pathlib
import zlib

import voice

HEADER = b"EKI1" + voice.RATE.to_bytes(4, "little")


def checksum(contents):
    return zlib.crc32(contents).to_bytes(4, "little")


def read(path):
    """Each fragment's packed codes, by name."""
    file = pathlib.Path(path).read_bytes()
    assert file.startswith(HEADER) and file[-4:] == checksum(file[:-4])
    at, fields = len(HEADER), []
    while at < len(file) - 4:
        size = shift = 0
        while shift == 0 or file[at - 1] >= 128:
            size |= file[at] % 128 << shift
            at, shift = at + 1, shift + 7
        fields.append(file[at:at + size])
        at += size
    return {name.decode(): codes for name, codes in zip(fields[::2], fields[1::2])}


def write(path, fragments):
    file = bytearray(HEADER)
    for name, codes in fragments.items():
        for field in (name.encode(), codes):
            size = len(field)
            while size >= 128:
                file.append(128 + size % 128)
                size //= 128
            file += bytes([size]) + field
    pathlib.Path(path).write_bytes(file + checksum(file))
