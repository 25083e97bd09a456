# Notes

## Open questions about the spec
- **How is it known which copy of a mirror was edited?** One block can't say, so a repair takes the block from before the edit as `--original`. Without it, two copies that disagree stop the repair, unless `--trust-sources` says that the sources are right.
- **What if only the backup copy was edited?** Its source isn't a derived field, so it can't be written, and overwriting the copy would undo the edit. The repair stops and reports both.
- **What if the original already breaks the layout?** Then the layout is probably wrong, and would put wrong checksums in the block. The repair stops and lists the fields.
- **Should a repair be kept if its report can't be printed?** The report is printed after the result is saved. If it's lost, as with `| head`, the repair stays saved, the message says so and the exit code is 3. A kill between the two loses it too, and a second run can't bring it back. Printing first would explain every change, but a report could then describe a repair that wasn't saved.

## Rules that must always hold
1. After a successful repair, every relationship in my layout holds.
2. Only derived fields are ever written. My own edits to other bytes stay as I made them.
3. A second run changes nothing.
4. If I edited both copies of a mirrored value differently, the repair stops and shows me both.
5. A repair that stops leaves my file as it was. One that's cut short leaves it as it was, or wholly repaired.
6. A circular dependency is shown to me, and a layout without one is never called circular.
7. Every change is explained, and a field that my edit didn't reach is left alone.

## Other rules
- A mirror is compared as a whole, so edits to different bytes of its two copies are a conflict.
- A copy that an earlier repair changed counts as edited. After a second edit, the original has to be that repair's result, or the second repair stops.
- A total or a checksum that was edited by hand to a wrong value is recalculated. Only a mirror's copy stops the repair.
- Two derived fields can't share a byte, and a layout needs at least one derived field.
- A cycle is refused even if the edit doesn't reach it. If there are several, one is shown.
- Each input of a total, a sum or an xor has to be a whole number of items. A byte that's in two inputs counts twice.
- A decimal number can't start with 0, since it's probably hex that was copied from a dump.
- A layout is UTF-8, and its lines end with LF or CR LF. Any other line break is refused, even in a comment.
- A name starts with a letter or `_`, may also have digits, `-` and `.`, and can't be `with`.
- Without a `size` line, a block may be longer than its layout. The original has to be as long as the block.
- The result is never saved over the layout or the original.
- A repair replaces the file that it saves to, so other hard links keep the old bytes. If nothing changes, the file isn't replaced.
- The result is only saved to a regular file, and never to a pipe or a device such as /dev/stdout.
- A report shows up to three causes of a change. For a field of over 8 bytes, it shows up to eight runs of differing bytes, and 32 bytes of each. Given an original, a conflict has that much room three times: for the bytes that were edited in both copies, in just the copy, and in just the source.
