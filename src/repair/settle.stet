// Settles which records a repair leaves empty.
//
// A record is half erased if it isn't empty, but its data is blank. Only its derived parts say
// whether it ends up empty, and by way of `[used]` they may depend on that.
part of repair

// A half-erased record that the repair gave up on.
pub data Unsettled { record: Span, reason: UnsettledReason }

pub type UnsettledReason =
  | out_of_passes   // It still came out other than supposed, after a retry for each table.
  | in_a_circle     // The passes came back to an earlier mistake about it, so more wouldn't help.
  | total_in_doubt  // A total doesn't fit, but it might if the record came out the other way.

fn unsettled(layout: Layout, record: Size, reason: UnsettledReason) -> Unsettled {
  Unsettled { record: layout.skippable[record].place, reason }
}

// A pass may leave a record all blank, and `[used]` then has to leave it out. So the repair starts
// again with the records that came out empty, until those are the ones that it supposed.
fn settle(layout: Layout, edited: [u8], history: History) -> List<u8> fails Overflow | Unsettled {
  proved require can_repair(layout, edited, history)
  proved require if history is :original(before) { is_sealed(layout, before) }
  claim if succeeds {
    is_resealed(layout, edited, empties_in(layout, result), result)
  }

  claim if is_sealed(layout, edited) { succeeds and result == edited }
  claim every sealed: List<u8> {
    if is_simply_resealed(layout, edited, sealed) { succeeds and result == sealed }
  }

  claim if fails Overflow(found) {
    is_total(layout, found.name) and is_unsealable(layout, edited)
  }

  claim if fails Unsettled(found) { has_only_derived_data(layout, edited, found.record) }

  var supposed = layout.empty_records(edited), retries = Retries {}
  loop {
    // Only a record that has no data to lose is ever supposed empty, or watched.
    invariant is_subset_of(supposed, layout.skippable) and every index, record in layout.skippable {
      if is_member(index, supposed) or retries.watch?.record == index {
        could_be_emptied(layout, edited, record)
      }
    }

    // Only the first pass is needed, if the block can be sealed without emptying a record.
    invariant supposed == empties_in(layout, edited)
      or every sealed: List<u8> { not is_simply_resealed(layout, edited, sealed) }

    (block, overflow) = recalculate(layout, edited, supposed, history)
    found = layout.empty_records(block)
    mistaken = supposed.first_difference(found) else {
      refuse_overflow(layout, edited, block, overflow)
      return block
    }

    retries.add(layout, mistaken, supposed, found)
    supposed = found
  }
}

// Stops the repair if the last pass had a total that didn't fit. If a record leaves that in doubt,
// it's named instead.
fn refuse_overflow(layout: Layout, edited: [u8], block: [u8], overflow: Overflow?)
    fails Overflow | Unsettled {
  proved require all_fit(layout, edited.size) and differ_only_in_fields(layout, edited, block)

  total = overflow else return
  doubted = record_in_doubt(layout, edited, block) else fail total
  fail unsettled(layout, doubted, :total_in_doubt)
}
