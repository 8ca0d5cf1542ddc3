// Shares and scores are whole percentages, so that "equally well" is an exact comparison.

pub type Percent = Int where 0 <= it <= 100

// Rounds down, so only the whole is 100.
pub fn share(part: Int, whole: Int) -> Percent {
  require 0 <= part <= whole, whole > 0
  claim (result == 100) == (part == whole)

  Int(100 * i128(part) / whole)
}

test share {
  999, 1000 => 99
  3, 3      => 100
  1, 200    => 0
}
