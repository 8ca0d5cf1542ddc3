// What the claims mean by a flag, a counter and row numbers. These are said of a field's values,
// as `values_at` gives them, and share only `whole_number` with the code that recognizes them.

import ./numerals { whole_number }

// There are at most two different values, and each is one character or a word such as yes.
pub spec fn is_flag(rows: [List<Text>]) -> Bool {
  any one in rows {
    any other in rows {
      every values in rows { (values == one or values == other) and is_flag_value(values) }
    }
  }
}

pub spec fn is_flag_value(values: [Text]) -> Bool {
  values is [text]
    and (text.size == 1 or text.lower_ascii() is "true" | "false" | "yes" | "no" | "on" | "off")
}

// The values are up to 31 consecutive whole numbers, each in any number of rows.
pub spec fn is_short_counter(rows: [List<Text>]) -> Bool {
  has_no_gap(rows) and every one in rows {
    every other in rows { number_in(other) - number_in(one) < 31 }
  }
}

// The values are consecutive whole numbers, in any order, and none is repeated.
pub spec fn are_row_numbers(rows: [List<Text>]) -> Bool {
  has_no_gap(rows) and rows.all_distinct(values => values)
}

pub spec fn has_no_gap(rows: [List<Text>]) -> Bool {
  every one in rows {
    is_number(one) and every other in rows {
      if number_in(one) < number_in(other) {
        any next in rows { number_in(next) == number_in(one) + 1 }
      }
    }
  }
}

pub spec fn is_number(values: [Text]) -> Bool {
  values is [text] and whole_number(text) is not none
}

pub spec fn number_in(values: [Text]) -> Int {
  text = values.get(0) else return 0
  whole_number(text) else 0
}
