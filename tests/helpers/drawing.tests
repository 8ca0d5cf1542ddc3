// Names and values that tests draw at random.

import random
import ./building { Column, column }

pub fn one_of(edit rng: random.Rng, choices: [Text]) -> Text { choices[rng.below(choices.size)] }

pub fn picks<T: Owned + Copy>(count: Size, choices: [T], seed: u64) -> List<T> {
  var rng = random.new(seed)
  List.filled_by(count, _ => choices[rng.below(choices.size)])
}

pub fn drawn_column(name: Str, rows: Size, lowest: Int, highest: Int, seed: u64) -> Column {
  var rng = random.new(seed)
  column(name, rows, _ => lowest + rng.below(highest - lowest + 1))
}

// A star stands for what a collection holds, such as ward.
pub const collection_styles: List<Text> = ["*s", "tbl_*", "clinic_*s", "*_records", "*_lines"]

pub const key_styles: List<Text> = [
  "id", "row_id", "RowID", "seq", "seq_key", "num_row", "rec_id", "line_no", "line_seq", "*_id",
  "*_row_id", "clinic_row_id", "clinic_*_id",
]

// Two row numbers are a flag. An untidy export has lost some rows, or repeats one.
pub fn row_numbers(edit rng: random.Rng) -> List<Int?> {
  first = rng.below(2)
  count = [2, 12, 100, 100, 100, 150][rng.below(6)]
  var numbers = List.filled_by(count, at => first + at)
  if rng.below(2) == 0 {
    rng.shuffle(edit numbers)
    numbers.truncate(count - count / 3)
  }

  if rng.below(4) == 0 { numbers.push(numbers[0]) }
  numbers.map(number => some(number))
}

// Returns up to three values that stand for "unknown", and fewer than there are `numbers`.
pub fn strays(edit rng: random.Rng, numbers: Int) -> List<Text> {
  List.filled_by(min(1 + rng.below(3), numbers - 1), _ => {
    one_of(edit rng, ["-999", "99", "998", "999", "99999", "NA", "?", ""])
  })
}
