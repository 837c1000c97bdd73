// Reads the decimal numbers in options.

// Takes digits, with no more decimals than D has. D.read by itself would also take +38, 38.,
// 38.500 and 3.8e1.
pub fn parse_plain<D: Decimal>(text: Str) -> D? {
  (whole, decimals) = text.cut('.')
  if whole.parse_digits(10) is none { return none }
  if decimals is some(digits) and (digits.size > D.places or digits.parse_digits(10) is none) {
    return none
  }

  D.read(text)
}
