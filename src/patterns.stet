// Works out what new boilerplate patterns mean for a page. Its own and its site's count together,
// as a set.

pub type Shift = same | only_added | some_dropped

// One of the page's two lists goes from `before` to `after`, and `others` stays as it is.
pub spec fn shift_between(before: [Text], after: [Text], others: [Text]) -> Shift {
  if any pattern in before { not after.has(pattern) and not others.has(pattern) } {
    :some_dropped
  } else if any pattern in after { not before.has(pattern) and not others.has(pattern) } {
    :only_added
  } else {
    :same
  }
}

// How a page's own list changes, or its site's. It's worked out once, since a site may have many
// pages.
pub type Replacement { dropped: Set<Text>, added: Set<Text> }

pub fn Replacement.new(before: [Text], after: [Text]) -> Replacement {
  claim every others: List<Text> {
    result.expected_shift(others) == shift_between(before, after, others)
  }

  (had, has) = (Set.of(before), Set.of(after))
  Replacement { dropped: had.difference(has), added: has.difference(had) }
}

pub fn Replacement.shift(self, others: [Text]) -> Shift {
  claim result == @expected_shift(others)

  staying = Set.of(others)
  if not staying.has_all(@dropped) { return :some_dropped }
  if staying.has_all(@added) { :same } else { :only_added }
}

pub spec fn Replacement.expected_shift(self, others: [Text]) -> Shift {
  if any pattern in @dropped { not others.has(pattern) } {
    :some_dropped
  } else if any pattern in @added { not others.has(pattern) } {
    :only_added
  } else {
    :same
  }
}
