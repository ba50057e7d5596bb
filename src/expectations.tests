// A plain `expect` would fail without saying which of several hundred lines is at fault.
pub fn expect_that(is_true: Bool, complaint: Str) {
  fault = if is_true { "" } else { complaint }
  expect fault == ""
}
