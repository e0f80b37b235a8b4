// Works out what new boilerplate patterns mean for a page. Its patterns count as a set.

pub type Shift = same | only_added | some_dropped

pub fn shift(before: [Text], after: [Text]) -> Shift {
  (had, has) = (Set.of(before), Set.of(after))
  if not has.has_all(had) {
    :some_dropped
  } else if not had.has_all(has) {
    :only_added
  } else {
    :same
  }
}
