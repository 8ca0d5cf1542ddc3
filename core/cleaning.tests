import /tests/helpers/building { collection }

const everything = Allowances { spaces: true, case: true, numbers: true }

fn with_spaces(text: Str) -> Text { Allowances { spaces: true }.clean(text) }
fn with_case(text: Str) -> Text { Allowances { case: true }.clean(text) }
fn with_numbers(text: Str) -> Text { Allowances { numbers: true }.clean(text) }

test with_spaces {
  " \t A  b\t " => "A  b"
  " 007 "       => "007"
  "  "          => ""
  " a\r\n"      => "a\r\n"
  "\u{a0}a"     => "\u{a0}a"
}

test with_case {
  " AZ@[az " => " az@[az "
  "ÉCOLE"    => "École"
  "07"       => "07"
}

test with_numbers {
  "+7"     => "7"
  "007"    => "7"
  "7."     => "7"
  "7.00"   => "7"
  "0700.0" => "700"
  "-007.0" => "-7"
  "-0"     => "0"
  "+000.0" => "0"
  "-0123456789012345678901234567890123456789012.0" => "-123456789012345678901234567890123456789012"
}

const not_whole_numbers: List<Text> = [
  "7.50", "07.01", "7e0", "1,000", "0_7", "0x7", "", "+", "-", ".", ".0", "-.0", "7.0.0", "7..",
  "+-7", "-+7", "--7", "++7", "07-", " 07", "07 ", "7.0 ", "- 7", "0٧",
]

test "what isn't a whole number stays as it is" {
  for text in not_whole_numbers { expect with_numbers(text) == text }
}

test "spaces go before a number is looked for" {
  expect everything.clean("\t+007.0 ") == "7"
  expect everything.clean(" 7E0 ") == "7e0"
}

test "a cleaned form is its own cleaned form" (allow: Allowances, text: Text) {
  expect allow.clean(allow.clean(text)) == allow.clean(text)
}

test "cleaning changes only cells, and makes no null" {
  expect everything.clean_cells([collection("A", "X, Y", ["07, ", "-,B "], [" Y"])])
    == [collection("A", "X, Y", ["7,", "-,b"], [" Y"])]
}
