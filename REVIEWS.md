# Reviews

## 2027-01-09, of 170203e

One small bug: a repair is refused with the wrong reason. I found no lost data, wrong bytes or panic.

### Bug: a total is said not to fit, because it counts a record that the repair would empty

It needs a record whose check covers the `[used]` total of its own table, which README.md allows. The layout:

    slot         at 2+4 times 2 with blank=0xff
    slot[].count at 0+2
    slot[].check at 3+1 = xor of 0..3, all
    all          at 0+2 = total of slot[used].count with item=2

The counts are 257 and 1. The edit erases the data of `slot[1]`, and leaves its check:

    original   02 01  01 01 00 03  01 00 00 02
    block      02 01  01 01 00 03  ff ff ff 02

Run `reseal repair layout block --original original`. It's the same with `--trust-sources`, or with neither.

- **The right answer** is `01 01  01 01 00 00  ff ff ff ff`, in which `slot[1]` is empty and `all` is 257. `check`
  passes it, and no other values seal the block. README.md says that a record whose checks come out blank is left
  out, and that a total only overflows if it doesn't fit. README.md and NOTES.md also allow a stop that names the record.
- **The program** does neither. It exits with 1, leaves the file as it was, and says
  `all: the total 65792 doesn't fit in 2 bytes`. That total counts the erased 0xffff, and no record is named.
- The same edit is repaired if `all` has 4 bytes, or if it's first set to `01 01` by hand.

### For the owner to decide

These follow README.md and NOTES.md, but could hurt a user.

- **A table of nothing but checks can stop guarding its data.** Take `page at 0+4 times 2`,
  `sums at 8+1 times 2 with blank=0xff` and `sums[].sum at 0+1 = sum of page[]`. Once a repair writes ff as a page's
  sum, that record is empty for good. Later edits of the page change no field, and `check` passes them. With one-byte
  sums, that's one edit in 256. You chose to have no warning, but here the record never had any data to erase.
- **Erasing a record's data but not its CRC revives it.** The repair gives it a valid CRC, and `[used]` adds its count
  of 0xffff. With two counts of 100, a 4-byte total went from 200 to 65,635, with exit 0.
- **Without a `size` line, a file that's cut short passes if its derived fields, their inputs and its tables fit.**
  With `c at 0+1 = sum of 1..3` and `data at 3..64`, `check` passes the three bytes `03 01 02`.

### What I tried

- 160,000 random layouts against a separate Python model, which tries every choice of empty records. They had up to
  four tables, `[used]`, mirrors, cycles, and records whose emptiness depends on itself, with and without an original.
  Only the bug above differed, nine times.
- All 13 named CRCs, and 250 with random or odd parameters, on split inputs of up to 140 KB.
- 30,000 damaged layouts, and ones with a byte-order mark, CR LF or Latin-1.
- Links, pipes, /dev/stdin, odd file names, a file cut short, a lost report, and `-o` aimed at the original. On a
  64 MB block: six repairs at once, kills, and replacing the file during a repair.
- 1,000,000 records with 20 `[used]` totals, in a chain, in a cycle or all in conflict, and 50,000 tables. Each took
  under 4 s. 1,000,000 records with eight checks each took 13 s and 3 GB.
