// Settles which records a repair leaves empty.
part of repair

// A record whose fields depend on which records are in use, so that the repair couldn't settle
// whether it's empty.
pub data Unsettled { record: Span }

// A repair may leave a record all blank, and `[used]` then has to leave it out. So the repair
// starts again with the records that came out empty, until those are the ones that it left out.
fn settle(layout: Layout, edited: [u8], history: History) -> List<u8> fails Overflow | Unsettled {
  proved require can_repair(layout, edited, history)
  proved require if history is :original(before) { is_sealed(layout, before) }
  claim if succeeds {
    is_resealed(layout, edited, empties_in(layout, result), result)
  }

  claim if is_sealed(layout, edited) { succeeds and result == edited }
  claim every sealed: List<u8> {
    if is_simply_resealed(layout, edited, sealed) { succeeds and result == sealed }
  }

  claim if fails Overflow(found) {
    is_total(layout, found.name) and is_unsealable(layout, edited)
  }

  claim if fails Unsettled(found) { has_only_derived_data(layout, edited, found.record) }

  // Each pass settles one more table, unless a record's emptiness depends on itself.
  var empties = layout.empty_records(edited), retries: Size = 0

  // A record that an earlier pass supposed wrongly, and all that it supposed.
  var watched: Size = 0, earlier = RecordSet { flags: [] }
  loop {
    invariant every index, record in layout.skippable {
      if is_member(index, empties) { could_be_emptied(layout, edited, record) }
    }

    // Only the first pass is needed, if the block can be sealed without emptying a record.
    invariant empties == empties_in(layout, edited)
      or every sealed: List<u8> { not is_simply_resealed(layout, edited, sealed) }

    (block, overflow) = recalculate(layout, edited, empties, history)
    found = layout.empty_records(block)
    index = empties.first_difference(found) else {
      total = overflow else return block
      doubted = record_in_doubt(layout, edited, block) else fail total
      fail Unsettled { record: layout.skippable[doubted].place }
    }

    if retries == layout.tables.size { fail Unsettled { record: layout.skippable[index].place } }

    // If the watched record comes back to where it was, it will go round forever. It's chosen
    // afresh after 1, 2, 4, 8 … passes, so that's noticed however long the round is.
    retries += 1
    if retries.is_power_of_two() { (watched, earlier) = (index, empties) }
    empties = found
    if has_same_causes(layout, watched, earlier, empties) {
      fail Unsettled { record: layout.skippable[watched].place }
    }
  }
}
