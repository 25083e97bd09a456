# Notes

## Rules that must always hold
1. After a successful repair, every relationship in my layout holds, apart from those of empty records. So `check` passes, and a second run changes nothing.
2. Only derived fields are ever written, and never those of a record that I left empty. No field of any other record is skipped. My own edits to other bytes stay as I made them.
3. If I edited both copies of a mirrored value differently, the repair stops and shows me both, unless they're in a record that I left empty.
4. A repair that stops leaves my file as it was. One that's cut short leaves it as it was, or wholly repaired.
5. A circular dependency is shown to me, and a layout without one is never called circular.
6. Every change is explained, and a field that my edit didn't reach is left alone. Writing into an empty record reaches all of its fields.
7. Apart from empty records, a table gives the same bytes, order, cycles and conflicts as its fields written out by hand.
8. `[used]` leaves out every empty record, and no other.
9. A block that lacks any byte that my layout names is never passed or repaired.
10. A repair only stops because a total doesn't fit if no values of the derived fields would seal the block. Those have to be right in every record that I didn't leave empty, so just blanking a wrong check doesn't count.

## Other rules

### Layouts
- A layout is UTF-8, and its lines end with LF or CR LF. Any other line break is refused, even in a comment.
- A name starts with a letter or `_`, may also have digits, `-` and `.`, and can't be `with`. That goes for a table and a part too. A table and an ordinary range can't share a name, and a part can't be a table.
- A decimal number can't start with 0, since it's probably hex that was copied from a dump. A record's number is written like any other, so `slot[0x10]` is `slot[16]`.
- A layout needs at least one derived field.
- Each input of a total, a sum or an xor has to be a whole number of items. A byte that's in two inputs counts twice.
- A cycle is refused even if the edit doesn't reach it. If there are several, one is shown.
- If a derived field overlaps a record of another table that has `blank`, the message gives the field's line.

### A block's size
- Without a `size` line, a block may be longer than its layout. It needn't have the gap after a table's last record. The original has to be as long as the block.
- A block of the wrong size is blamed on the first of these that it doesn't suit: the `size` line, a table, a derived field with its inputs, the original's size, and then the named range that ends last. Of those that tie, that's the earliest line's.

### Edits of derived fields
- A total or a checksum that was edited by hand to a wrong value is recalculated. Only a mirror's copy stops the repair.
- A mirror is compared as a whole, so edits to different bytes of its two copies are a conflict.
- A copy counts as edited if it differs from the original's, even if an earlier repair changed it. If a second edit only puts that copy back, and the first original is given again, it looks like the first edit and is overwritten.
- In a record that was empty, a mirror's source or copy counts as edited if any of its bytes is no longer blank. So an edit of only an inverted copy may make the two agree. It still stops the repair if that would undo it.

### Half-erased records
- A repair starts again when other records come out empty than it supposed, at most once for each table in the layout. It stops and names a record if that doesn't settle them, or sooner if one is seen to go round in a circle. If several can't be settled, any one of them is named. It also names a record in place of a total that doesn't fit, but only if that total depends on it, and it's blank apart from derived parts that depend, by `[used]`, on a half-erased record, which may be itself. It does so even if the total wouldn't fit either way, or another total is sure not to.

### Reports
- `check`, and the list of an original's wrong fields, describe the bytes as they stand. So they may say that a total doesn't fit because it counts a half-erased record, or a derived field that's wrong.
- A report shows up to three causes of a change. A record may be erased or filled with no change in the part that `[used]` reads. Its other changes are then given as causes, after those in the field's inputs.
- A report follows the layout's order, so it may show a total before the check that emptied one of its records.
- For a field of over 8 bytes, a report shows up to eight runs of differing bytes, and 32 bytes of each. Given an original, a conflict has that much room three times: for the bytes that were edited in both copies, in just the copy, and in just the source. In a record that was empty, it has a fourth, for bytes that disagree though neither was edited.
- The report is printed after the result is saved. If it's lost, as with `| head`, the repair stays saved, and the message says so. A kill between the two loses it too, and a second run can't bring it back.

### Saving
- The result is only saved to a regular file, and never to a pipe or a device such as /dev/stdout.
- A repair replaces the file that it saves to, so other hard links keep the old bytes. If nothing changes, the file isn't replaced.
- Everyone may read a block only if its mode lets its owner, its group and others all do so. Links are followed, so `-o` of a dangling one creates a file. Whether that file is new is judged when the repair's turn to save comes.
