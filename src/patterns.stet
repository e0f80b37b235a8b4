// Works out what new boilerplate patterns mean for a page. Its own and its site's count together,
// as a set.

pub type Shift = same | only_added | some_dropped

// How a page's own list changes, or its site's. It's worked out once, since a site may have many
// pages.
pub type Replacement { dropped: Set<Text>, added: Set<Text> }

pub fn Replacement.new(before: [Text], after: [Text]) -> Replacement {
  (had, has) = (Set.of(before), Set.of(after))
  Replacement { dropped: had.difference(has), added: has.difference(had) }
}

// `others` is the page's other list, which stays as it is.
pub fn Replacement.shift(self, others: [Text]) -> Shift {
  staying = Set.of(others)
  if not staying.has_all(@dropped) { return :some_dropped }
  if staying.has_all(@added) { :same } else { :only_added }
}
