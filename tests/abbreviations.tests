// Counting keys whose names are abbreviated, as dept_id is.

import ./exports { numbered, shown }

test "row numbers aren't linked to another collection that their abbreviation fits" {
  expect shown([
    numbered("departments", "dept_id", 12),
    numbered("categories", "cat_id", 12),
    numbered("deposits", "id", 1000),
    numbered("contacts", "id", 1000),
  ]) == []
}

test "an abbreviation that doesn't fit its collection's last word may suggest another" {
  expect shown([numbered("employees", "emp_id", 100), numbered("employee_details", "emp_id", 80)])
    == ["employee_details.emp_id -> employees.emp_id: score 86, one to one, exact"]
}

test "a word that's spelled out suggests its collection, though it could be an abbreviation" {
  expect shown([numbered("cars", "id", 100), numbered("carts", "car_id", 80)])
    == ["carts.car_id -> cars.id: score 93, one to one, exact"]
}
