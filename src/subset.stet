// Sets of a layout's fields or of its records. The type says which, so the two can't be mixed up.

// Some of the items of one list, by their indexes. It has a flag for each item of that list.
pub data Subset<T> { flags: List<Bool> }

pub fn Subset.has(self, index: Size) -> Bool {
  claim result == is_member(index, self)

  @flags[index]
}

// Removes the indexes in `first..end`.
pub fn Subset.remove_range(edit self, first: Size, end: Size) {
  claim @flags.size == (old self).flags.size and every index in 0..@flags.size {
    is_member(index, self) == (is_member(index, old self) and not (first <= index < end))
  }

  for index in first..end { @flags[index] = false }
}

pub fn Subset.is_empty(self) -> Bool { not @flags.has(true) }

// Returns the first index that just one of the two sets has.
pub fn Subset.first_difference(self, other: Subset<T>) -> Size? {
  proved require @flags.size == other.flags.size
  claim if result is some(found) {
    found < @flags.size and is_member(found, self) != is_member(found, other)
  } else {
    self == other
  }

  for index, flag in @flags {
    if flag != other.flags[index] { return index }
  }

  none
}

pub spec fn is_member<T>(index: Int, set: Subset<T>) -> Bool { set.flags.get(index) == true }

pub spec fn is_subset_of<T>(set: Subset<T>, items: [T]) -> Bool { set.flags.size == items.size }
