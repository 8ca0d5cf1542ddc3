// Takes a name apart into words and numbers. What those say about a link is up to names.stet.

import unicode

const file_endings: List<Text> = ["csv", "tsv", "txt", "json", "jsonl", "parquet"]
const folder_separators = ascii_set(`/\`)

// Splits a name into lowercase words, at anything but a letter and where a capital starts one.
pub fn words_of(name: Str) -> List<Text> {
  chars = name.char_list()
  var spaced = ""
  for at, char in chars {
    // The last capital of a run starts a word too, as in SKUCode.
    starts_word = at > 0
      and unicode.is_upper(char)
      and (unicode.is_lower(chars[at - 1])
        or chars.get(at + 1) is some(next) and unicode.is_lower(next))

    if starts_word { spaced.push(' ') }
    spaced.push_char(if unicode.is_letter(char) { char } else { ' ' })
  }

  unicode.lower(spaced).words().map(word => Text(word))
}

pub fn numbers_in(name: Str) -> List<Text> {
  var spaced = ""
  for char in name.chars {
    spaced.push_char(if char.is_digit() { char } else { ' ' })
  }

  spaced.words().map(digits => Text(digits))
}

// Gives a word and its plural the same stem, which needn't be a word itself.
pub fn stem_of(word: Str) -> Text {
  if word == "people" { return "person" }

  var end = word.size
  while end > 2 and word[end - 1] is 's' | 'e' { end -= 1 }
  if word[..end].strip_suffix("y") is some(start) { "{start}i" } else { word[..end] }
}

pub fn is_plural(word: Str) -> Bool {
  word.ends_with("s")
    and word.last_bytes(2) is not "ss" | "us" | "is"
    and word is not "series" | "species"
}

// An abbreviation has the word's first letter and some of the others, in order, as dept does.
pub fn is_abbreviation(short: Str, word: Str) -> Bool {
  if short.size < 3 or word.get(0) != short[0] { return false }

  var found = 0
  for byte in word.bytes {
    if short.get(found) == byte { found += 1 }
  }

  found == short.size
}

// Leaves aside a collection's folder, its schema and its file's ending, as in export/dbo.users.csv.
pub fn short_name_of(collection: Str) -> Str {
  path = collection.split_in(folder_separators)
  file = path[path.size - 1]
  (start, ending) = file.cut_last('.')
  rest = if ending is some(text) and file_endings.has(text.lower_ascii()) { start } else { file }
  rest.split('.').list().last_where(part => part.chars.any(unicode.is_letter)) else collection
}
