// Helpers for the searches, which estimate in floats. What they find is checked exactly afterward.

// Allowing for this relative error keeps a search from missing a plan that's right at a tolerance.
pub const rounding_error = 1e-12

// Returns the amount's class on a logarithmic scale, so that similar amounts can count as one.
pub fn magnitude(amount: F64, classes_per_decade: F64) -> Int {
  ((amount + 1.0).log10() * classes_per_decade).round().to_int() else panic("amounts are finite")
}
