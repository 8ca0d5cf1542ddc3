# Reviews

## 2027-01-08, of dea7b39
I tried the package through a built caller, which isn't committed.

- **6,000 random exports,** with odd names and spellings, empty collections and mixed options. Orphans, respelled values and cardinalities agreed with a separate model in all 6,715 links. Shuffling changed nothing, every limit kept just the right targets, and nothing panicked.
- **CSV** with a byte-order mark, blank lines, quoted line breaks, a repeated header, a long row and no rows. Each was read or refused as it should be.
- **Size:** 4 million rows (4 s, or 12 s untidy), 500 collections of 20 fields (13 s), and wide collections (bug 1).
- **Ordinary names and numberings,** a collection given twice, many ties, and the limits that README.md lists.

### Bugs
Options have their defaults. In bugs 2 to 4, a repeated range such as 1 to 5 goes round in order.

**1. A wide collection of numbers takes minutes once there are two-field keys.**
- Input: `readings` has no key, and 50,000 rows of 200 fields, `sensor0` to `sensor199`, each a random whole number from 1 to 5,000. Five other collections, such as `user_roles` with the key (`user_id`, `role_id`), each have the 1,000 pairs (x, y) from 1 to 100 whose sum is a multiple of 10.
- Right: seconds. It's 10 million cells, and README.md gives about 5 seconds for 15 million. Only 2% of any sensor's values are in either half of a key, and no link from `readings` is returned. With each of the ten fields as a key by itself, the search takes 0.6 s.
- Seen: **203 s.** The time grows with the square of the width. With values up to 1,000 and just one key of 5,000 pairs, 50, 100 and 200 fields took 1.6, 5.9 and 25 s.

**2. A rating is linked to its own collection because its name starts with manager.**
- Input: `performance_ratings` has the key `id`, 1 to 1,000. Its `manager_rating` and `peer_rating` are both 1 to 5, repeated.
- Right: no link. This is rule 8 of NOTES.md, and README.md gives `manager_rating` as the name that doesn't suggest its own collection. README.md also says that the collection's own words are left aside, but rule 8 has no such exception.
- Seen: `performance_ratings.manager_rating -> performance_ratings.id: score 82, many to one, exact`. `peer_rating` isn't proposed, and neither is either field if the collection is `performance_reviews`. `exam_scores.previous_score`, 1 to 10, also scores 82.

**3. A collection's own row numbers are linked to an unrelated one if the key's name is abbreviated.**
- Input: `departments` has the key `dept_id`, 1 to 12. `deposits` has the key `id`, 1 to 1,000.
- Right: no link, by rule 9. The key is named for its own collection, and when it's spelled `department_id`, nothing is proposed.
- Seen: `departments.dept_id -> deposits.id: score 68, one to one, exact`. With the same values, `categories.cat_id -> contacts.id` scores 68 too. And if `vendors` (1 to 50) and `resources` (1 to 80) both call their key `rec_id`, the first is linked to the second at 85.

**4. A count is linked to what it counts if its name has the word "by".**
- Input: `orders` has the key `id`, 1 to 1,000. Another collection has 100 rows, and its `num_orders_by_phone` is 1 to 7, repeated.
- Right: no link. README.md says that a name that states a count, as `num_users` does, gets no help from the name of the target's collection. `num_orders` and `num_orders_via_phone` aren't proposed.
- Seen: it's linked to `orders.id` with `score 60, many to one, exact`. `order_count_by_phone` and `total_orders_by_card` score 50. The word "key" does the same: `num_key_orders` scores 91.

### For the owner to decide
These follow from what README.md or NOTES.md says, and may be deliberate, but each could hurt a user. I saw them all.

Wrong links that are proposed:
- **A counter whose name ends in a collection's word.** `categories.sort_order`, 1 to 8, is linked to 1,000 `orders` at 60, and so is `display_order`. Many shops have such a field. `employees.years_with_manager` scores 82, and `num_users` scores 64 for `users.user_id`.
- **Row numbers with wide gaps.** `products.id` (1 to 35 and 1,002 to 1,045) is linked to `customers.id` (1 to 40 and 1,002 to 1,050) at 86, and some databases do skip 1,000 after a restart. Two keys that count in tens score 80, and two that count in threes score 60. Two that are written as `1,000` score 84. Rule 9 has no exception for these.
- **Row numbers that aren't given as a key.** `posts.row_id -> users.row_id` scores 74.
- **Numbers that fill a key.** Prices of 1 to 900, weeks of 1 to 52 and line numbers of 1 to 40 each score 65 against a key of that range.
- **Text placeholders.** A field that's always `N/A` is linked, as exact and at 61, to a key of 501 codes that has an `N/A` row. A field of `YES`, `NO` and `NA` is linked to five country codes, with Norway's and Namibia's among them, at 56.

Real links that are missed, with no warning:
- **A link that's mostly a placeholder.** A `user_id` that's 0 in 960 rows of 1,000, and a real user in the other 40, scores 47.
- **Two counting keys with one name,** such as `subject_id`, `emp_no`, or `order_id` against `order_header`.
- **A plural name.** `posts.tags` uses all 20 of `tags.id`, and isn't proposed.
- **An exact link that an allowance hides.** A field and a key that both hold `yes ` and `no ` score 90, and aren't proposed with the allowance for spaces. The owner has settled this one.

Other:
- **A file's ending that isn't on the list** hides the collection's name. A link that scores 94 for `users.csv` scores 53 for `users.csv.gz` or `users.xlsx`.
- **A limit doesn't shorten a tie.** With 50 equal keys and a limit of 1, a proposal shows all 50, though the ticket says that "1 gives me just the best". This is the open question in NOTES.md.
