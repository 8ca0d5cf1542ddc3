test "a name is split into words, however it's written" {
  name = each("sku_code", "skuCode", "SkuCode", "SKUCode", "SKU-CODE", " sku code 2")
  expect words_of(name) == ["sku", "code"]
  expect words_of("ÉlèveID") == ["élève", "id"]
}

test "a word and its plural have one stem" {
  (one, many) = each(
    ("user", "users"),
    ("status", "statuses"),
    ("category", "categories"),
    ("movie", "movies"),
    ("address", "addresses"),
    ("box", "boxes"),
    ("day", "days"),
    ("person", "people"),
  )

  expect stem_of(one) == stem_of(many)
}

test is_plural {
  "users"      => true
  "statuses"   => true
  "cafés"      => true
  "miniseries" => true
  "user"       => false
  "address"    => false
  "status"     => false
  "analysis"   => false
  "series"     => false
  "species"    => false
}

test short_name_of {
  "users"                 => "users"
  "export/dbo.users.CSV"  => "users"
  `C:\v1.2/old\users.tsv` => "users"
  "shop.public.Users_2"   => "Users_2"
  "users.2026.01.jsonl"   => "users"
  "users..txt"            => "users"
  "école.生徒.parquet"    => "生徒"

  // Just one ending is left aside, and only if it's a known one that comes last, after a dot.
  "users.backup"          => "backup"
  "users.json.csv"        => "json"
  "users.csv.1"           => "csv"
  "export/csv"            => "csv"
  "users_csv"             => "users_csv"

  // No part has a letter.
  "sales/2026.csv"        => "sales/2026.csv"
  "users/"                => "users/"
  ".csv"                  => ".csv"
  ""                      => ""
}
