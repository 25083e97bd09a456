# Reviews

## 2027-01-09, second review, of d0f6a2a

One new bug: a repair takes minutes to stop. I found no lost data, wrong bytes or panic. The bug in the review
below is still there.

### Bug: with thousands of tables, one record that can't be settled holds up a repair for minutes

It needs a record whose check covers the `[used]` total of its own table, which README.md allows. This writes a
4 MB image of 256-byte pages, each with its own table. The edit erases the data of one record, and leaves its check:

    n = 16384
    open("layout", "w").write("".join(f"""s{p} at {256*p+4}+4 times 63 with blank=0xff
    s{p}[].count at 0+2
    s{p}[].check at 3+1 = xor of 0..3, all{p}
    all{p} at {256*p}+4 = total of s{p}[used].count with item=2
    """ for p in range(n)))
    page = bytes.fromhex("07000000 02000005 05000002").ljust(256, b"\xff")
    open("original", "wb").write(page * n)
    open("block", "wb").write(page[:8] + b"\xff\xff\xff" + (page * n)[11:])

Run `reseal repair layout block --original original`.

- **The right answer** is exit 1 within seconds, with "the repair can't settle whether the record at 0x08..0x0c is
  empty". A layout of the first page alone gives that at once, and no other page was edited or depends on it. On
  the whole image, `check` takes 0.8 s, and the repair takes 1.1 s if the record's check is erased too.
- **The program** had printed nothing when I stopped it after 500 s. The file was as it had been.
- With fewer pages (and the others full), it gives the right message, but twice the pages take over four times as
  long: 0.9 s for 1,000, 5 s for 2,000 and 100 s for 8,192.

### For the owner to decide

- **An old original doesn't always stop a second repair, as NOTES.md says it does.** Take
  `copy at 1+1 = mirror of 0+1` and the original `AA`. Edit it to `BA`, and repair it to `BB`. Now set just the copy
  back to `A`, and give the same original. The repair undoes that edit, with exit 0, and says that 0x00 was edited.
  No program could tell this from the first edit, so it's the note that promises too much.
- **`-o` makes a private block readable by others.** With a block of mode 600 and the usual umask, the new file has
  mode 644. That matters if the block holds keys. A repair in place keeps the mode, apart from setuid and setgid.
- **Two tables whose checks cover each other's `[used]` field can also stop a repair as unsettled.** README.md and
  the open question in NOTES.md only speak of a record's own table.

### What I tried

- 84,000 edits of random layouts, up to six in a row on one block. I compared each repair with its dry run, with the
  layout's lines shuffled, and with unrelated tables added. I replayed each report's bytes, checked the edits that it
  named, ran it a second time, and followed any advice to use `--trust-sources`. Nothing differed.
- The program from before `[used]` (c02d41d). It gave the same bytes, words and exit codes for the 36,000 of those
  edits whose layouts were drawn without `[used]`, and the same speed on seven shapes of large layout.
- A block of just over 4 GB, with two CRCs, SHA-256, two totals, an xor, an Internet checksum and a mirror, against
  Python.
- Modes, owners, extended attributes, 255-byte names, dangling and looping links, and `-o` aimed at the original by
  way of `..` or /dev/fd. Also a limit on file size, closed streams, and SIGINT, SIGTERM and SIGHUP during a repair.
- Options that are joined, repeated or misplaced, names such as `size` and `of`, and offsets near 2^48.

## 2027-01-09, of 170203e

One small bug: a repair is refused with the wrong reason. I found no lost data, wrong bytes or panic.

### Bug: a total is said not to fit, because it counts a record that the repair would empty

It needs a record whose check covers the `[used]` total of its own table, which README.md allows. The layout:

    slot         at 2+4 times 2 with blank=0xff
    slot[].count at 0+2
    slot[].check at 3+1 = xor of 0..3, all
    all          at 0+2 = total of slot[used].count with item=2

The counts are 257 and 1. The edit erases the data of `slot[1]`, and leaves its check:

    original   02 01  01 01 00 03  01 00 00 02
    block      02 01  01 01 00 03  ff ff ff 02

Run `reseal repair layout block --original original`. It's the same with `--trust-sources`, or with neither.

- **The right answer** is `01 01  01 01 00 00  ff ff ff ff`, in which `slot[1]` is empty and `all` is 257. `check`
  passes it, and no other values seal the block. README.md says that a record whose checks come out blank is left
  out, and that a total only overflows if it doesn't fit. README.md and NOTES.md also allow a stop that names the record.
- **The program** does neither. It exits with 1, leaves the file as it was, and says
  `all: the total 65792 doesn't fit in 2 bytes`. That total counts the erased 0xffff, and no record is named.
- The same edit is repaired if `all` has 4 bytes, or if it's first set to `01 01` by hand.

### For the owner to decide

These follow README.md and NOTES.md, but could hurt a user.

- **A table of nothing but checks can stop guarding its data.** Take `page at 0+4 times 2`,
  `sums at 8+1 times 2 with blank=0xff` and `sums[].sum at 0+1 = sum of page[]`. Once a repair writes ff as a page's
  sum, that record is empty for good. Later edits of the page change no field, and `check` passes them. With one-byte
  sums, that's one edit in 256. You chose to have no warning, but here the record never had any data to erase.
- **Erasing a record's data but not its CRC revives it.** The repair gives it a valid CRC, and `[used]` adds its count
  of 0xffff. With two counts of 100, a 4-byte total went from 200 to 65,635, with exit 0.
- **Without a `size` line, a file that's cut short passes if its derived fields, their inputs and its tables fit.**
  With `c at 0+1 = sum of 1..3` and `data at 3..64`, `check` passes the three bytes `03 01 02`.

### What I tried

- 160,000 random layouts against a separate Python model, which tries every choice of empty records. They had up to
  four tables, `[used]`, mirrors, cycles, and records whose emptiness depends on itself, with and without an original.
  Only the bug above differed, nine times.
- All 13 named CRCs, and 250 with random or odd parameters, on split inputs of up to 140 KB.
- 30,000 damaged layouts, and ones with a byte-order mark, CR LF or Latin-1.
- Links, pipes, /dev/stdin, odd file names, a file cut short, a lost report, and `-o` aimed at the original. On a
  64 MB block: six repairs at once, kills, and replacing the file during a repair.
- 1,000,000 records with 20 `[used]` totals, in a chain, in a cycle or all in conflict, and 50,000 tables. Each took
  under 4 s. 1,000,000 records with eight checks each took 13 s and 3 GB.
