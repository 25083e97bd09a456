# Notes

## Open questions about the spec
- **Does rule 13 cover `check` too?** I took it to be about a repair's stop. `check`, and the list of an original's wrong fields, describe the bytes as they are. So they still say that a total doesn't fit if it counts a half-erased record, or a derived field that's wrong.

## Rules that must always hold
1. After a successful repair, every relationship in my layout holds, apart from those of empty records, so `check` passes.
2. Only derived fields are ever written. My own edits to other bytes stay as I made them.
3. A second run changes nothing.
4. If I edited both copies of a mirrored value differently, the repair stops and shows me both, unless they're in a record that I left empty.
5. A repair that stops leaves my file as it was. One that's cut short leaves it as it was, or wholly repaired.
6. A circular dependency is shown to me, and a layout without one is never called circular.
7. Every change is explained, and a field that my edit didn't reach is left alone. Writing into an empty record reaches all of its fields.
8. Apart from empty records, a table gives the same bytes, order, cycles and conflicts as its fields written out by hand.
9. A repair never writes a byte of a record that I left empty, and never skips a field of any other record.
10. `[used]` leaves out every empty record, and no other.
11. A layout without `[used]` gives the same answers as it did before there was `[used]`, unless the block is too short.
12. A block that lacks any byte that my layout names is never passed or repaired.
13. A total is only said not to fit if no values of the derived fields would seal the block. Those have to be right in every record that I didn't leave empty, so just blanking a wrong check doesn't count.

## Other rules
- Only the block from before the edit, given as `--original`, says which copy of a mirror was edited. Without it, two copies that disagree stop the repair, unless `--trust-sources` says that the sources are right.
- If only a mirror's copy was edited, and the repair would undo that, it stops and reports both copies.
- If the original already breaks the layout, the repair stops and lists the fields.
- The report is printed after the result is saved. If it's lost, as with `| head`, the repair stays saved, the message says so and the exit code is 3. A kill between the two loses it too, and a second run can't bring it back.
- A mirror is compared as a whole, so edits to different bytes of its two copies are a conflict.
- A copy that an earlier repair changed counts as edited. After a second edit, the original has to be that repair's result, or the second repair may stop. If that edit only put the copy back, it looks like the first edit, and is overwritten.
- A total or a checksum that was edited by hand to a wrong value is recalculated. Only a mirror's copy stops the repair.
- Two derived fields can't share a byte, and a layout needs at least one derived field.
- A cycle is refused even if the edit doesn't reach it. If there are several, one is shown.
- Each input of a total, a sum or an xor has to be a whole number of items. A byte that's in two inputs counts twice.
- A decimal number can't start with 0, since it's probably hex that was copied from a dump.
- A layout is UTF-8, and its lines end with LF or CR LF. Any other line break is refused, even in a comment.
- A name starts with a letter or `_`, may also have digits, `-` and `.`, and can't be `with`. That goes for a table and a part too. A table and an ordinary range can't share a name, and a part can't be a table.
- A record's number is written like any other, so `slot[0x10]` is `slot[16]`.
- A table ends with its last record, so a block needn't have the gap after that.
- If a derived field overlaps a record of another table that has `blank`, the message gives the field's line.
- In a record that was empty, a mirror's source or copy counts as edited if any of its bytes is no longer blank. So an edit of only an inverted copy may make the two agree. It still stops the repair if that would undo it.
- If a record's other bytes are all the blank byte, its checks may come out as that byte too. The repair writes them, with no warning, and the record is empty from then on. So `[used]` leaves it out in that same repair.
- The order and the cycles of `[used]` are those of `[*]`. So a report may show a total before the check that emptied one of its records.
- A repair starts again when other records come out empty than it supposed, at most once for each table in the layout. It names a record if that doesn't settle them, or sooner if one is seen to go round in a circle. If several can't be settled, any one of them is named.
- A half-erased record is named in place of a total that doesn't fit only if that total depends on it, and it's blank apart from derived parts that depend, by `[used]`, on a half-erased record. That may be itself. It's named even if the total wouldn't fit either way, or another total is sure not to.
- A record may be erased or filled with no change in the part that `[used]` reads. The record's other changes are then given as causes, after those in the field's inputs.
- Without a `size` line, a block may be longer than its layout. The original has to be as long as the block.
- A block of the wrong size is blamed on the first of these that it doesn't suit: the `size` line, a table, a derived field with its inputs, the original's size, and then the named range that ends last. Of those that tie, that's the earliest line's.
- The result is never saved over the layout or the original.
- A repair replaces the file that it saves to, so other hard links keep the old bytes. If nothing changes, the file isn't replaced.
- Everyone may read a block only if its mode lets its owner, its group and others all do so. Links are followed, so `-o` of a dangling one creates a file. Whether that file is new is judged when the repair's turn to save comes.
- The result is only saved to a regular file, and never to a pipe or a device such as /dev/stdout.
- A report shows up to three causes of a change. For a field of over 8 bytes, it shows up to eight runs of differing bytes, and 32 bytes of each. Given an original, a conflict has that much room three times: for the bytes that were edited in both copies, in just the copy, and in just the source. In a record that was empty, it has a fourth, for bytes that disagree though neither was edited.
