// Estimates how fast a page changes.
//
// Changes are taken to come at random, at a steady rate. A comparison only says whether there was
// at least one, so dividing the changes seen by the time watched would make a busy page look slow.
// This finds the rate that makes the comparisons most likely instead, as in Cho and Garcia-Molina's
// "Estimating Frequency of Change".

// What two successful captures of a page showed. `gap` is the time between them.
pub data Comparison { gap: Duration, changed: Bool }

// The interval that's used until two captures have been compared.
pub const first_guess = 24h

// The search covers 2^0 to 2^60 microseconds, and ends within a few parts in a million.
const max_exponent = 60.0
const search_steps = 24

// Returns the time after which the page has an even chance of having changed, or none if there's
// nothing to go on.
pub fn half_life(comparisons: [Comparison]) -> Duration? {
  if comparisons.is_empty() { return none }
  typical_gap = micros(comparisons.map(each_one => each_one.gap).sorted()[comparisons.size / 2])

  var low = 0.0, high = max_exponent
  for _ in 0..search_steps {
    middle = (low + high) / 2.0
    if is_too_short(middle.exp2(), comparisons, typical_gap) { low = middle } else { high = middle }
  }

  1us * (low.exp2().round().to_int() else panic("2^60 fits in an Int"))
}

// Whether a longer half-life than this would make the comparisons more likely.
fn is_too_short(micros_to_even: F64, comparisons: [Comparison], typical_gap: F64) -> Bool {
  // Half a comparison of each kind is made up. Otherwise a page that had never changed would never
  // be due again, and one that had always changed would be due at once.
  var slope =
    (pull(typical_gap, true, micros_to_even) + pull(typical_gap, false, micros_to_even)) / 2.0
  for comparison in comparisons {
    slope += pull(micros(comparison.gap), comparison.changed, micros_to_even)
  }

  slope < 0.0
}

// How hard one comparison pulls the rate up or down. This is the slope of its log-likelihood.
fn pull(gap: F64, changed: Bool, micros_to_even: F64) -> F64 {
  if changed { gap / ((gap / micros_to_even).exp2() - 1.0) } else { -gap }
}

// Two captures within one tick of the clock were still some time apart.
fn micros(gap: Duration) -> F64 { F64(max(gap, 1ms).micros()) }
