#!/usr/bin/env python3
"""Repairs a large block and a deep layout with $PROGRAM, and compares them with Python's checks."""
import array
import binascii
import hashlib
import os
import random
import re
import subprocess
import sys
import time
import zlib
from pathlib import Path

PAGE = 4096


def repair(label, layout, original, edited, expected, changed_count, field_count=None):
    """Returns the processor time that the repair and a second run took."""
    Path("layout").write_text("\n".join(layout))
    Path("original").write_bytes(original)
    Path("block").write_bytes(edited)
    command = [os.environ["PROGRAM"], "repair", "layout", "block", "--original", "original"]
    before = os.times()
    for count in (changed_count, 0):
        start = time.monotonic()
        report = subprocess.run(command, check=True, stdout=subprocess.PIPE, text=True).stdout
        print(f"{label}: {count} changes in {time.monotonic() - start:.2f} s")
        assert report.endswith(f"Changed fields: {count} of {field_count or len(layout)}.\n"), report[-200:]
        assert Path("block").read_bytes() == expected

    after = os.times()
    return after.children_user + after.children_system - before.children_user - before.children_system


def flash_image(megabytes):
    """A bank of pages that each end with a CRC, then its backup, and checks on the two."""
    bank = megabytes << 19
    end = 2 * bank
    layout = [
        f"seal at {end + 42}+4 = crc32 of 0..{end + 46} with self=zero",
        f"digest at {end + 10}+32 = sha256 of 0..{bank}",
        f"xmodem at {end + 8}+2 = crc16-xmodem of backup with endian=big",
        f"total at {end}+8 = total of 0..{bank} with item=4 signed",
        f"backup at {bank}+{bank} = mirror of 0..{bank}",
    ]
    pages = range(0, bank, PAGE)
    layout += [f"page{at} at {at + PAGE - 4}+4 = crc32 of {at}+{PAGE - 4}" for at in pages]

    def sealed(block):
        data = bytearray(block[:bank])
        for at in pages:
            crc = zlib.crc32(data[at : at + PAGE - 4])
            data[at + PAGE - 4 : at + PAGE] = crc.to_bytes(4, "little")
        image = data + data + sum(array.array("i", data)).to_bytes(8, "little", signed=True)
        image += binascii.crc_hqx(data, 0).to_bytes(2, "big") + hashlib.sha256(data).digest()
        return image + zlib.crc32(image + bytes(4)).to_bytes(4, "little")

    rng = random.Random(1)
    original = sealed(b"".join(rng.randbytes(PAGE) for _ in pages))
    edited = bytearray(original)
    edited[bank - 100] ^= 1
    repair(f"{megabytes} MB image", layout, original, edited, sealed(edited), 6)


def chain(length):
    """Each byte is one more than the next, so one edit of the last reaches them all."""
    layout = [f"f{at} at {at}+1 = sum of {at + 1}+1 with init=1" for at in range(length)]
    original, expected = (bytes((last + length - at) % 256 for at in range(length + 1)) for last in (0, 1))
    repair(f"chain of {length}", layout, original, original[:-1] + b"\1", expected, length)


def onion(depth):
    """Each check covers all the others after it, which makes a dependency for every pair."""
    size = 4 * depth + 4
    layout = [f"f{at} at {at}+4 = crc32 of {at + 4}..{size}" for at in range(0, size - 4, 4)]

    def sealed(value):
        block = value
        for _ in range(depth):
            block = zlib.crc32(block).to_bytes(4, "little") + block
        return block

    original, expected = sealed(b"old!"), sealed(b"new!")
    repair(f"{depth} nested checks", layout, original, original[:-4] + b"new!", expected, depth)


def sectors(count, options):
    """Each sector's CRC has the options for its number. Returns the processor time of the repair."""
    layout, original = [], bytearray()
    for number in range(count):
        init, xorout = options(number)
        at, data = len(original), number.to_bytes(6, "little")
        layout.append(f"s{number} at {at + 6}+2 = crc of {at}+6 with poly=0x1021 init={init} xorout={xorout}")
        original += data + (binascii.crc_hqx(data, init) ^ xorout).to_bytes(2, "little")

    return repair(f"{count} sectors", layout, original, original[:-1] + bytes([original[-1] ^ 1]), original, 1)


def seeded_sectors(count):
    """A CRC costs about the same whether or not its start or finish varies with its sector."""
    plain = sectors(count, lambda number: (0, 0))
    for has_init, has_xorout in [(1, 0), (0, 1), (1, 1)]:
        assert sectors(count, lambda number: (has_init * number, has_xorout * number)) < 5 * plain + 0.5


def eeprom(values):
    """An index of the slots' CRCs, and then a slot for each value, which is erased for None."""

    def slot(value):
        if value is None:
            return b"\xff" * 16
        data = value.to_bytes(14, "little")
        return data + binascii.crc_hqx(data, 0).to_bytes(2, "little")

    slots = [slot(value) for value in values]
    return zlib.crc32(b"".join(each[14:] for each in slots)).to_bytes(4, "little") + b"".join(slots)


def slot_table(count, options=""):
    return [
        f"slot at 4+16 times {count} {options}",
        "slot[].crc at 14+2 = crc16-xmodem of 0..14",
        "index at 0+4 = crc32 of slot[*].crc",
    ]


def table_or_by_hand(count):
    """A table costs about the same as its fields written out."""
    starts = range(4, 4 + 16 * count, 16)
    by_hand = [f"s{at} at {at + 14}+2 = crc16-xmodem of {at}+14" for at in starts]
    by_hand.append("index at 0+4 = crc32 of " + ", ".join(f"s{at}" for at in starts))
    original, expected = eeprom(range(count)), eeprom([*range(count - 1), count])
    edited = original[:-16] + expected[-16:-2] + original[-2:]

    def cost(label, layout):
        return repair(f"{count} slots {label}", layout, original, edited, expected, 2, count + 1)

    limit = 2 * cost("by hand", by_hand) + 0.5
    assert cost("in a table", slot_table(count)) < limit
    assert cost("with blank", slot_table(count, "with blank=0xff")) < limit


def largest_table():
    """Every other slot is erased. The edit deletes the first, and adds the last."""
    count = 1_000_000
    values = [None if number % 2 else number for number in range(count)]
    original, expected = eeprom(values), eeprom([None, *values[1:-1], count])
    edited = original[:4] + expected[4:-2] + original[-2:]
    layout = slot_table(count, "with blank=0xff")
    repair(f"{count} slots, half erased", layout, original, edited, expected, 2, count + 1)


def wide_record(part_count):
    """An empty record isn't read again for each of its parts, which would take minutes."""
    size = 256 * part_count
    layout = [f"bank at 0+{size} times 1 with blank=0xff"]
    layout += [f"bank[].p{at} at {at}+1 = sum of {at + 1}+255" for at in range(0, size, 256)]
    erased = b"\xff" * size
    assert repair(f"{part_count} erased parts", layout, erased, erased, erased, 0, part_count) < 10


def counted(count, size, selector, sum_count):
    """Most slots are erased. The edit deletes one, and blanks the data of another, whose check follows."""
    start = 8 * sum_count
    layout = [f"slot at {start}+{size} times {count} with blank=0xff", "slot[].count at 0+2"]
    layout.append(f"slot[].check at {size - 1}+1 = xor of 0..3")
    layout += [f"t{at} at {at}+8 = total of slot[{selector}].count with item=2" for at in range(0, start, 8)]
    erased, full = b"\xff" * size, b"\x64\0" + b"\xff" * (size - 3) + b"\x9b"

    def sealed(used):
        total = 100 * used + (0 if selector == "used" else 0xFFFF * (count - used))
        return total.to_bytes(8, "little") * sum_count + erased * (count - used) + full * used

    original, expected = sealed(count // 8), sealed(count // 8 - 2)
    edited = bytearray(original[:start] + expected[start:])
    edited[start + (count - count // 8 + 1) * size - 1] = full[-1]
    label = f"{count} slots of {size} bytes, {sum_count} of [{selector}]"
    return repair(label, layout, original, edited, expected, sum_count + 1, count + sum_count)


def used_or_every(count):
    """[used] costs about the same as [*], even with many totals of wide records."""
    for size, sum_count in [(16, 1), (256, 10)]:
        assert counted(count, size, "used", sum_count) < 2 * counted(count, size, "*", sum_count) + 0.5


PAGE_OF_SLOTS = bytes.fromhex("07000000 02000005 05000002").ljust(256, b"\xff")
HALF_ERASED_PAGE = PAGE_OF_SLOTS[:8] + b"\xff\xff\xff" + PAGE_OF_SLOTS[11:]


def page_tables(count):
    """Each page has a table, whose checks cover its total."""
    return [
        line
        for page in range(count)
        for line in (
            f"s{page} at {256 * page + 4}+4 times 63 with blank=0xff",
            f"s{page}[].count at 0+2",
            f"s{page}[].check at 3+1 = xor of 0..3, all{page}",
            f"all{page} at {256 * page}+4 = total of s{page}[used].count with item=2",
        )
    ]


def unsettled(label, layout, edited, original=None):
    """Returns the start of the record that the repair names, which shouldn't take long to find."""
    Path("layout").write_text("\n".join(layout))
    Path("block").write_bytes(edited)
    command = [os.environ["PROGRAM"], "repair", "layout", "block"]
    if original:
        Path("original").write_bytes(original)
        command += ["--original", "original"]

    start = time.monotonic()
    stop = subprocess.run(command, capture_output=True, text=True, timeout=30)
    print(f"{label}: stopped in {time.monotonic() - start:.2f} s")
    assert stop.returncode == 1 and Path("block").read_bytes() == edited
    return int(re.search(r"can't settle whether the record at (0x\w+)", stop.stderr)[1], 16)


def unsettled_pages(count):
    """A record that can't be settled doesn't cost a pass for each table."""
    layout, original = page_tables(count), PAGE_OF_SLOTS * count
    assert unsettled(f"one of {count} pages", layout, HALF_ERASED_PAGE + original[256:], original) == 8
    assert unsettled(f"all {count} pages", layout, HALF_ERASED_PAGE * count, original) % 256 == 8


def ring(start, length):
    """Tables of one record, each of which comes out empty if the one before it was, but for the first,
    which does the opposite. So they repeat after twice as many passes as there are tables."""
    places = range(start, start + 3 * length, 3)
    return [
        line
        for number, at in enumerate(places)
        for line in (
            f"r{at} at {at}+2 times 1 with blank=1",
            f"r{at}[].data at 0+1",
            f"r{at}[].check at 1+1 = xor of of{places[number - 1]} with init={min(number, 1)}",
            f"of{at} at {at + 2}+1 = sum of r{at}[used].data",
        )
    ]


def unsettled_rings(count):
    """Nor do other records make it wait until they all repeat at once, even under the same seal."""
    for lengths in [(3,), (11, 7, 5, 3, 13, 4)]:
        layout, block = page_tables(count), PAGE_OF_SLOTS * count
        for length in lengths:
            layout += ring(len(block), length)
            block += b"\1\0\0" * length

        layout.append(f"seal at {len(block)}+4 = crc32 of 0..{len(block)}")
        assert unsettled(f"rings of {lengths} after {count} pages", layout, block + bytes(4)) >= 256 * count


scale = int(sys.argv[1]) if len(sys.argv) > 1 else 1
flash_image(64 * scale)
chain(200_000 * scale)
onion(20_000)
seeded_sectors(60_000)
table_or_by_hand(200_000)
largest_table()
wide_record(100_000)
used_or_every(200_000)
counted(1_000_000, 16, "used", 1)
unsettled_pages(16_384)
unsettled_rings(4096)
