# Notes

## Open questions about the spec
- **How is it known which copy of a mirror was edited?** One block can't say, so a repair takes the block from before the edit as `--original`. Without it, two copies that disagree stop the repair, unless `--trust-sources` says that the sources are right.
- **What if only the backup copy was edited?** Its source isn't a derived field, so it can't be written, and overwriting the copy would undo the edit. The repair stops and reports both.
- **What if the original already breaks the layout?** Then the layout is probably wrong, and would put wrong checksums in the block. The repair stops and lists the fields.

## Rules that must always hold
1. After a successful repair, every relationship in my layout holds.
2. Only derived fields are ever written. My own edits to other bytes stay as I made them.
3. A second run changes nothing.
4. If I edited both copies of a mirrored value differently, the repair stops and shows me both.
5. A repair that stops, or is cut short, leaves my file as it was.
6. A circular dependency is shown to me, and a layout without one is never called circular.
7. Every change is explained, and a field that my edit didn't reach is left alone.
