// Each is written as collection.field, with a star after a field that's a key.
fn similarity(field: Str, key: Str) -> Int {
  NamePair { ours: name_of(field), key: name_of(key), is_counting_key: false }.similarity()
}

fn name_of(path: Str) -> Name {
  (collection, field) = path.cut('.')
  Name.of(collection, (field else "").trim_suffix("*"), is_key: path.ends_with("*"))
}

test similarity {
  // The field names the collection.
  "orders.customer_id", "customers.id"           => 100
  "Orders.CustomerID", "tblCustomers.CustomerID" => 100
  "orders.country", "countries.code"             => 100
  "orders.customer_email", "customers.email"     => 100
  "returns.orderitemid", "order_items.id"        => 100
  "returns.line_no", "order_lines.line_no"       => 100
  "orders.courseid", "courses.id"                => 100

  // It names part of it, a role, or just the key.
  "staff.manager_id", "staff.id"                 => 90
  "staff.manager_email", "staff.email"           => 90
  "staff.s_manager_s_no", "staff.s_no"           => 90
  "managers.line_manager", "managers.id"         => 90
  "staff.dept_id", "departments.id"              => 75
  "orders.sku", "products.sku"                   => 70
  "orders.o_custkey", "clients.c_custkey"        => 70
  "orders.sku2", "products.sku"                  => 70
  "orders.iso", "countries.iso3"                 => 70
  "orders.iso3", "countries.iso3"                => 70
  "orders.total", "bands.total"                  => 70
  "orders.billing_customer_id", "customers.id"   => 66
  "orders.billing_zip_code", "zip_codes.id"      => 66
  "auth_user_groups.group_id", "auth_group.id"   => 66
  "messages.user_id_from", "users.id"            => 66
  "returns.order_id", "order_items.id"           => 41

  // It only says that it's a reference.
  "orders.created_by", "users.id"                => 30
  "orders.customer_id", "products.id"            => 30

  // It's about something else.
  "orders.customer_age", "customers.id"          => 22
  "staff.manager_email", "staff.id"              => 0
  "orders.age", "agents.id"                      => 0
  "orders.id", "customers.id"                    => 0
  "users.order_count", "orders.id"               => 0
  "users.num_orders", "orders.id"                => 0
  "users.has_order", "orders.id"                 => 0
  "orders.order_number", "orders.id"             => 0
  "orders.order_id*", "customers.id"             => 0
  "order_lines.line_no", "product_lines.id"      => 0

  // It states a count or a fact, which can only be like a key with the same words.
  "stats.users", "users.id"                      => 0
  "stats.user_id_count", "users.user_id"         => 0
  "stats.max_users", "users.user_id"             => 0
  "stats.num_users", "users.user_id"             => 70
  "stats.users", "users.user_id"                 => 70
  "orders.days", "terms.days"                    => 70
}

test "a name that measures a collection doesn't suggest it" {
  word =
    each("count", "total", "sum", "qty", "quantity", "amount", "is", "has", "n", "no", "number")
  expect similarity("users.{word}_orders", "orders.id") == 0
}

test "each word such as id is a hint, and a word such as table is left aside" {
  expect similarity(
    "orders.owner_{each("id", "fk", "ref", "key", "uuid", "guid", "by")}",
    "users.id",
  ) == 30
  expect similarity(
    "orders.user",
    "{each("tbl", "table", "dim", "master", "data", "export")}_users.id",
  ) == 100
}

test "an abbreviation has at least three letters" {
  expect similarity("staff.dpt_id", "departments.id") == 75
  expect similarity("staff.dp_id", "departments.id") == 30
}

fn suggests(field: Str, key: Str) -> Bool {
  NamePair { ours: name_of(field), key: name_of(key), is_counting_key: true }.suggests_collection()
}

test suggests {
  "profiles.user_id*", "users.user_id"              => true
  "user_profiles.user_id*", "auth_users.id"         => true
  "salaries.emp_id*", "employees.emp_id"            => true
  "old_orders.original_order_id*", "orders.id"      => true
  "steps.next_id*", "steps.id"                      => true
  "layouts.table_id*", "table.table_id"             => true
  "layouts.table_id*", "export/table.table_id"      => true

  "wards.row_id*", "patients.row_id"                => false
  "stats.emp_id_count*", "employees.id"             => false
  "salaries.emp_no*", "employees.emp_no"            => false
  "invoices.order_id*", "order_header.order_id"     => false
  "wards.row_id*", "wards.id"                       => false
  "steps.next_id*", "tasks.id"                      => false
  "table1.row_id*", "table2.row_id"                 => false
  "users.user_id*", "user_profiles.user_id"         => false
  "user_profiles.user_id*", "user_settings.user_id" => false
  "order_items.order_item_id*", "orders.order_id"   => false
  "ward_records.rec_id*", "invoice_records.row_id"  => false
  "order_lines.line_seq*", "invoice_lines.line_seq" => false
  "employers.emp_id*", "employees.id"               => false
}

test "a field that spells out a collection's name suggests it, whatever its last word is" {
  hierarchy_words = HierarchyWord.all.map(word => Text(word.name))
  kind = each(reference_words + filler_words + table_words + hierarchy_words + ["type"])
  (start, ending) = each(("promo_", ""), ("promo_", "_id"), ("", "_id"))
  field = "orders.{start}{kind}{ending}"
  expect similarity(field, "{start}{kind}s.id") == 100
  expect suggests("{field}*", "{start}{kind}s.id")
}

test "a word such as code is no likeness by itself" {
  kind = each(reference_words + filler_words)
  field = each("orders.zip_{kind}", "orders.{kind}")
  expect similarity(field, each("promo_{kind}s.id", "{kind}s.id")) == similarity(field, "users.id")
}

test "any two names can be compared" (field: Text, key: Text) {
  expect 0 <= similarity(field, key) <= 100
}
