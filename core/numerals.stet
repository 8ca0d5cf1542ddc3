// Which texts are whole numbers. That decides their order and their shape, but not whether they
// match, which is up to the allowances in cleaning.stet.

// Exports also write 7 as 7.0, or pad it with spaces.
pub fn whole_number(text: Str) -> Int? {
  claim never panics
  claim if text.to_int() is some(number) { result == number }

  if text.to_int() is some(number) { return number }

  (digits, fraction) = text.trim().cut('.')
  if fraction is some(places) and places.bytes.any(digit => digit != '0') { return none }
  digits.to_int()
}

test whole_number {
  "007"     => 7
  "-1.0"    => -1
  " 30.00 " => 30
  "7.01"    => none
  "7.0.0"   => none
  ".0"      => none
  "7 0"     => none
}
