#!/usr/bin/env python3
"""Repairs a large block and a deep layout with $PROGRAM, and compares them with Python's checks."""
import array
import binascii
import hashlib
import os
import random
import subprocess
import sys
import time
import zlib
from pathlib import Path

PAGE = 4096


def repair(label, layout, original, edited, expected, changed_count):
    Path("layout").write_text("\n".join(layout))
    Path("original").write_bytes(original)
    Path("block").write_bytes(edited)
    command = [os.environ["PROGRAM"], "repair", "layout", "block", "--original", "original"]
    for count in (changed_count, 0):
        start = time.monotonic()
        report = subprocess.run(command, check=True, stdout=subprocess.PIPE, text=True).stdout
        print(f"{label}: {count} changes in {time.monotonic() - start:.2f} s")
        assert report.endswith(f"Changed fields: {count} of {len(layout)}.\n"), report[-200:]
        assert Path("block").read_bytes() == expected


def flash_image(megabytes):
    """A bank of pages that each end with a CRC, then its backup, and checks on the two."""
    bank = megabytes << 19
    end = 2 * bank
    layout = [
        f"seal at {end + 42}+4 = crc32 of 0..{end + 46} with self=zero",
        f"digest at {end + 10}+32 = sha256 of 0..{bank}",
        f"xmodem at {end + 8}+2 = crc16-xmodem of backup with endian=big",
        f"total at {end}+8 = total of 0..{bank} with item=4 signed",
        f"backup at {bank}+{bank} = mirror of 0..{bank}",
    ]
    pages = range(0, bank, PAGE)
    layout += [f"page{at} at {at + PAGE - 4}+4 = crc32 of {at}+{PAGE - 4}" for at in pages]

    def sealed(block):
        data = bytearray(block[:bank])
        for at in pages:
            crc = zlib.crc32(data[at : at + PAGE - 4])
            data[at + PAGE - 4 : at + PAGE] = crc.to_bytes(4, "little")
        image = data + data + sum(array.array("i", data)).to_bytes(8, "little", signed=True)
        image += binascii.crc_hqx(data, 0).to_bytes(2, "big") + hashlib.sha256(data).digest()
        return image + zlib.crc32(image + bytes(4)).to_bytes(4, "little")

    rng = random.Random(1)
    original = sealed(b"".join(rng.randbytes(PAGE) for _ in pages))
    edited = bytearray(original)
    edited[bank - 100] ^= 1
    repair(f"{megabytes} MB image", layout, original, edited, sealed(edited), 6)


def chain(length):
    """Each byte is one more than the next, so one edit of the last reaches them all."""
    layout = [f"f{at} at {at}+1 = sum of {at + 1}+1 with init=1" for at in range(length)]
    original, expected = (bytes((last + length - at) % 256 for at in range(length + 1)) for last in (0, 1))
    repair(f"chain of {length}", layout, original, original[:-1] + b"\1", expected, length)


def onion(depth):
    """Each check covers all the others after it, which makes a dependency for every pair."""
    size = 4 * depth + 4
    layout = [f"f{at} at {at}+4 = crc32 of {at + 4}..{size}" for at in range(0, size - 4, 4)]

    def sealed(value):
        block = value
        for _ in range(depth):
            block = zlib.crc32(block).to_bytes(4, "little") + block
        return block

    original, expected = sealed(b"old!"), sealed(b"new!")
    repair(f"{depth} nested checks", layout, original, original[:-4] + b"new!", expected, depth)


def sectors(count, options):
    """Each sector's CRC has the options for its number. Returns the processor time of the repair."""
    layout, original = [], bytearray()
    for number in range(count):
        init, xorout = options(number)
        at, data = len(original), number.to_bytes(6, "little")
        layout.append(f"s{number} at {at + 6}+2 = crc of {at}+6 with poly=0x1021 init={init} xorout={xorout}")
        original += data + (binascii.crc_hqx(data, init) ^ xorout).to_bytes(2, "little")

    start = os.times()
    repair(f"{count} sectors", layout, original, original[:-1] + bytes([original[-1] ^ 1]), original, 1)
    end = os.times()
    return end.children_user + end.children_system - start.children_user - start.children_system


def seeded_sectors(count):
    """A CRC costs about the same whether or not its start or finish varies with its sector."""
    plain = sectors(count, lambda number: (0, 0))
    for has_init, has_xorout in [(1, 0), (0, 1), (1, 1)]:
        assert sectors(count, lambda number: (has_init * number, has_xorout * number)) < 5 * plain + 0.5


scale = int(sys.argv[1]) if len(sys.argv) > 1 else 1
flash_image(64 * scale)
chain(200_000 * scale)
onion(20_000)
seeded_sectors(60_000)
