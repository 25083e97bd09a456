// Finds the mirrors whose copy can't be overwritten without losing what may be someone's edit.
// A mirror in a record that the edit left empty is never one of them.
import ./field { Field, copies_agree }
import ./layout { Layout, all_fit, is_in_use, lists }
import ./span { is_changed }

pub type Reason =
  | both_edited  // The source and the copy were edited differently.
  | copy_edited  // Only the copy was edited, and the repair would undo that.
  | unknown      // They differ, and there's no original to say which was edited.

// `fields` has the indexes of the mirrors.
pub data Conflicts { reason: Reason, fields: List<Size> }

// Compares whole copies and not single bytes, since two edits of one number may be in different
// bytes.
pub fn refuse_different_edits(layout: Layout, original: [u8], edited: [u8]) fails Conflicts {
  proved require all_fit(layout, edited.size)
  claim fails
    == any field in layout.fields { were_edited_differently(layout, field, original, edited) }
  claim if fails found {
    found.reason is :both_edited
      and lists(
        layout,
        found.fields,
        field => were_edited_differently(layout, field, original, edited),
      )
  }

  refuse(layout, edited, :both_edited, mirror => {
    mirror.place.differs(original, edited)
      and mirror.source().differs(original, edited)
      and not mirror.matches_source(edited)
  })
}

// This needs the repair's result, since a source that nobody edited may still be recalculated.
pub fn refuse_undone_edits(layout: Layout, original: [u8], edited: [u8], repaired: [u8])
    fails Conflicts {
  claim fails == any field in layout.fields { is_undone(layout, field, original, edited, repaired) }
  claim if fails found {
    found.reason is :copy_edited
      and lists(layout, found.fields, field => is_undone(layout, field, original, edited, repaired))
  }

  refuse(layout, edited, :copy_edited, mirror => {
    is_only_copy_edited(mirror, original, edited) and mirror.place.differs(edited, repaired)
  })
}

pub fn refuse_any_difference(layout: Layout, edited: [u8]) fails Conflicts {
  proved require all_fit(layout, edited.size)
  claim fails == any field in layout.fields { copies_differ(layout, field, edited) }
  claim if fails found {
    found.reason is :unknown
      and lists(layout, found.fields, field => copies_differ(layout, field, edited))
  }

  refuse(layout, edited, :unknown, mirror => not mirror.matches_source(edited))
}

// Returns the indexes of the mirrors whose copy was edited, but whose source wasn't.
pub fn edited_only_in_copy(layout: Layout, original: [u8], edited: [u8]) -> List<Size> {
  layout.used_fields_where(
    edited,
    field => field.is_mirror() and is_only_copy_edited(field, original, edited),
  )
}

fn is_only_copy_edited(mirror: Field, original: [u8], edited: [u8]) -> Bool {
  mirror.place.differs(original, edited) and not mirror.source().differs(original, edited)
}

fn refuse(layout: Layout, edited: [u8], reason: Reason, is_conflict: fn(Field) -> Bool)
    fails Conflicts {
  fields = layout.used_fields_where(edited, field => field.is_mirror() and is_conflict(field))
  if not fields.is_empty() { fail Conflicts { reason, fields } }
}

pub spec fn copies_differ(layout: Layout, field: Field, block: [u8]) -> Bool {
  field.method is :mirror(_) and is_in_use(layout, field, block) and not copies_agree(field, block)
}

pub spec fn were_edited_differently(
  layout: Layout,
  field: Field,
  original: [u8],
  edited: [u8],
) -> Bool {
  field.method is :mirror(_)
    and is_in_use(layout, field, edited)
    and is_changed(field.place, original, edited)
    and is_changed(field.inputs[0].range, original, edited)
    and not copies_agree(field, edited)
}

pub spec fn is_undone(
  layout: Layout,
  field: Field,
  original: [u8],
  edited: [u8],
  repaired: [u8],
) -> Bool {
  field.method is :mirror(_)
    and is_in_use(layout, field, edited)
    and is_changed(field.place, original, edited)
    and not is_changed(field.inputs[0].range, original, edited)
    and is_changed(field.place, edited, repaired)
}
