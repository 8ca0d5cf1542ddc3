// A slow model of cleaning, written from the rules and sharing nothing with the package's, and a
// way to make an export untidy.

import random
import references { Allowances, Collection }
import ./helpers/building { with_cells }

pub fn cleaned(text: Str, allow: Allowances) -> Text {
  var chars = text.char_list()
  while allow.spaces and chars.first() is some(' ' | '\t') { _ = chars.remove(0) }
  while allow.spaces and chars.last() is some(' ' | '\t') { _ = chars.pop() }

  var form = ""
  for char in chars {
    form.push_char(if allow.case { char.lower_ascii() } else { char })
  }

  if allow.numbers { as_number(form) else form } else { form }
}

fn as_number(text: Str) -> Text? {
  var sign = "", digits = "", has_point = false
  for at, char in text.char_list() {
    match char {
      '+' if at == 0 => {}
      '-' if at == 0 => sign = "-"
      '0' if has_point => {}
      '.' if not has_point => has_point = true
      '0'..='9' if not has_point => digits = if digits == "0" { "{char}" } else { "{digits}{char}" }
      else => return none
    }
  }

  if digits.is_empty() { none } else if digits == "0" { digits } else { sign + digits }
}

// Gives about a third of the cells another spelling, which some allowances may undo.
pub fn untidy(take collections: List<Collection>, seed: u32) -> List<Collection> {
  var rng = random.new(seed)
  with_cells(collections, text => match rng.below(20) {
    0 => "{text} "
    1 => "\t{text}."
    2 => "0{text}"
    3 => "+{text}.00"
    4 => "-{text}"
    5 => " {text.upper_ascii()}"
    6..=10 => text.upper_ascii()
    else => text
  })
}
