# Reviews

## 2027-01-08, of dea7b39
I tried the package through a built caller, which isn't committed.

- **6,000 random exports,** with odd names and spellings, empty collections and mixed options. Orphans, respelled values and cardinalities agreed with a separate model in all 6,715 links. Shuffling changed nothing, every limit kept just the right targets, and nothing panicked.
- **CSV** with a byte-order mark, blank lines, quoted line breaks, a repeated header, a long row and no rows. Each was read or refused as it should be.
- **Size:** 4 million rows (4 s, or 12 s untidy), 500 collections of 20 fields (13 s), and wide collections (bug 1).
- **Ordinary names and numberings,** a collection given twice, many ties, and the limits that README.md lists.

### Bugs
Options have their defaults. In bugs 2 to 4, a repeated range such as 1 to 5 goes round in order.

**1. A wide collection of numbers takes minutes once there are two-field keys.**
- Input: `readings` has no key, and 50,000 rows of 200 fields, `sensor0` to `sensor199`, each a random whole number from 1 to 5,000. Five other collections, such as `user_roles` with the key (`user_id`, `role_id`), each have the 1,000 pairs (x, y) from 1 to 100 whose sum is a multiple of 10.
- Right: seconds. It's 10 million cells, and README.md gives about 5 seconds for 15 million. Only 2% of any sensor's values are in either half of a key, and no link from `readings` is returned. With each of the ten fields as a key by itself, the search takes 0.6 s.
- Seen: **203 s.** The time grows with the square of the width. With values up to 1,000 and just one key of 5,000 pairs, 50, 100 and 200 fields took 1.6, 5.9 and 25 s.

**2. A rating is linked to its own collection because its name starts with manager.**
- Input: `performance_ratings` has the key `id`, 1 to 1,000. Its `manager_rating` and `peer_rating` are both 1 to 5, repeated.
- Right: no link. This is rule 8 of NOTES.md, and README.md gives `manager_rating` as the name that doesn't suggest its own collection. README.md also says that the collection's own words are left aside, but rule 8 has no such exception.
- Seen: `performance_ratings.manager_rating -> performance_ratings.id: score 82, many to one, exact`. `peer_rating` isn't proposed, and neither is either field if the collection is `performance_reviews`. `exam_scores.previous_score`, 1 to 10, also scores 82.

**3. A collection's own row numbers are linked to an unrelated one if the key's name is abbreviated.**
- Input: `departments` has the key `dept_id`, 1 to 12. `deposits` has the key `id`, 1 to 1,000.
- Right: no link, by rule 9. The key is named for its own collection, and when it's spelled `department_id`, nothing is proposed.
- Seen: `departments.dept_id -> deposits.id: score 68, one to one, exact`. With the same values, `categories.cat_id -> contacts.id` scores 68 too. And if `vendors` (1 to 50) and `resources` (1 to 80) both call their key `rec_id`, the first is linked to the second at 85.

**4. A count is linked to what it counts if its name has the word "by".**
- Input: `orders` has the key `id`, 1 to 1,000. Another collection has 100 rows, and its `num_orders_by_phone` is 1 to 7, repeated.
- Right: no link. README.md says that a name that states a count, as `num_users` does, gets no help from the name of the target's collection. `num_orders` and `num_orders_via_phone` aren't proposed.
- Seen: it's linked to `orders.id` with `score 60, many to one, exact`. `order_count_by_phone` and `total_orders_by_card` score 50. The word "key" does the same: `num_key_orders` scores 91.

### For the owner to decide
These follow from what README.md or NOTES.md says, and may be deliberate, but each could hurt a user. I saw them all.

Wrong links that are proposed:
- **A counter whose name ends in a collection's word.** `categories.sort_order`, 1 to 8, is linked to 1,000 `orders` at 60, and so is `display_order`. Many shops have such a field. `employees.years_with_manager` scores 82, and `num_users` scores 64 for `users.user_id`.
- **Row numbers with wide gaps.** `products.id` (1 to 35 and 1,002 to 1,045) is linked to `customers.id` (1 to 40 and 1,002 to 1,050) at 86, and some databases do skip 1,000 after a restart. Two keys that count in tens score 80, and two that count in threes score 60. Two that are written as `1,000` score 84. Rule 9 has no exception for these.
- **Row numbers that aren't given as a key.** `posts.row_id -> users.row_id` scores 74.
- **Numbers that fill a key.** Prices of 1 to 900, weeks of 1 to 52 and line numbers of 1 to 40 each score 65 against a key of that range.
- **Text placeholders.** A field that's always `N/A` is linked, as exact and at 61, to a key of 501 codes that has an `N/A` row. A field of `YES`, `NO` and `NA` is linked to five country codes, with Norway's and Namibia's among them, at 56.

Real links that are missed, with no warning:
- **A link that's mostly a placeholder.** A `user_id` that's 0 in 960 rows of 1,000, and a real user in the other 40, scores 47.
- **Two counting keys with one name,** such as `subject_id`, `emp_no`, or `order_id` against `order_header`.
- **A plural name.** `posts.tags` uses all 20 of `tags.id`, and isn't proposed.
- **An exact link that an allowance hides.** A field and a key that both hold `yes ` and `no ` score 90, and aren't proposed with the allowance for spaces. The owner has settled this one.

Other:
- **A file's ending that isn't on the list** hides the collection's name. A link that scores 94 for `users.csv` scores 53 for `users.csv.gz` or `users.xlsx`.
- **A limit doesn't shorten a tie.** With 50 equal keys and a limit of 1, a proposal shows all 50, though the ticket says that "1 gives me just the best". This is the open question in NOTES.md.

## 2027-01-08, a second review, of 914bd64
The code is the same, so I looked where the first review didn't, again through a built caller that isn't committed.

- **Exports built from known links,** changing one name or value at a time: text keys, two-field keys with 1 to 20 tenants, flags with stray values, and names with single letters, odd plurals or a word such as quantity.
- **Size:** up to 200 collections that all have two-field keys, many large collections with a limit on targets, and 100,000 rows of 2,000-byte keys with every allowance (4 s). Up to three timed runs shared four cores.
- **CSV** with tabs, bare CRs, stray quotes, quoted nulls, a NUL, no text at all, and an end that's cut short. I found no bug there, and nothing that I tried panicked.

### Bugs
Options have their defaults unless they're given, and a repeated range goes round in order. Bug 3 is about time, and the rest are about scores, which README.md says are only tested.

**1. One value of a single letter hides an exact link between texts.**
- Input: `trades.ticker` is `AAPL`, `AMZN`, `BA`, `DIS`, `F`, `IBM`, `MSFT`, `NVDA` and `TSLA`, 100 times each. `stocks` has the key `symbol`: those nine, and `ADBE`, `BAC`, `CSCO`, `GE`, `GOOG`, `INTC`, `JPM`, `KO`, `META`, `ORCL`, `PEP`, `WMT` and `XOM`.
- Right: `trades.ticker -> stocks.symbol`. README.md says that texts are `:distinctive`, "and are enough by themselves". Without the trades in `F`, it scores 74.
- Seen: **nothing is proposed.** The shape is `:ordinary`, and the score 31. It happens with many values too: against a key of `A100` to `A599`, `M` and `Z100` to `Z599`, a field of every fifth long code scores 77, and one more row with `M` takes it to 38.

**2. With two companies, a pair that names its target goes to its own collection first.**
- Input: `customers` and `orders` each have the key (`company_id`, `id`), with ids 1 to 100 for each of companies 1 and 2. In each company, `orders.customer_id` is 100 down to 1.
- Right: `customers` first. The two keys hold the same pairs, so only the name can decide, and `customer_id` suggests customers.
- Seen: `orders.(company_id, customer_id) -> orders.(company_id, id): score 76, one to one, exact`, with `customers` a runner-up at 69. It isn't shown as a tie, and **a limit of 1 shows only the wrong link.** With 1,000 ids and random customers, it's 68 to 67. `customers` does come first with one company or three, or with 120 orders in each.

**3. A narrow export takes minutes if every collection has a tenant in its key.**
- Input: 200 collections, each with 10,000 rows, five fields and the key (`tenant_id`, `id`). `id` is 1 to 10,000, and `tenant_id` is random, from 1 to 20. The other fields are named for the next three collections, as `customer_id` would be, and hold random ids of the row's tenant there.
- Right: seconds. It's 10 million cells, and README.md gives about 5 seconds for 15 million. Ten such collections with the same number of cells took 12 s.
- Seen: **144 s,** for 600 links. 50 and 100 collections took 9 and 37 s. The first review's slow case grows with the square of the width, and this one with the square of the number of collections, so try a cure on both.

**4. A count over a period is linked to what it counts.**
- Input: `orders` has the key `id`, 1 to 1,000. `customers` has 100 rows, and its `orders_30d` is 1 to 7, repeated.
- Right: no link, by rule 6, and since a name that states a count gets no help. `orders`, `orders_30`, `orders_30_days` and `orders_ytd` aren't proposed.
- Seen: `customers.orders_30d -> orders.id: score 91, many to one, exact`. `orders_24h` and `orders_q1` score 91 too, and `avg_orders_7d` scores 60.

**5. A flag of 0 and 1 is linked to a key that shares its one stray value.**
- Input: `regions` has the key `id`: 1 to 5, and 9999. `people.is_active` is 1 in 90 rows, 0 in 8 and 9999 in 2.
- Right: no link, by rule 6. README.md says that a stray such as 9999 or NA is left aside, and without it nothing is proposed.
- Seen: `people.is_active -> regions.id: score 54, many to one, 1 orphan`, with the shape `:distinctive` and a `name_similarity` of 0. `NA` does the same. With 95 ones and 3 zeros, it still scores 51 against 1,000 regions.

**6. A field that's named just as its target is can get no help from its name.**
- Input: in each case the key is 1 to 20, and the field has 100 rows of 1 to 20, repeated.
  - `visits.quantity_unit` and `quantity_units.id`. Likewise `no_show_reason` and `no_show_reasons`, or `number_format` and `number_formats`.
  - `visits.s_id` and `students.s_id`, or `sID` on both sides.
- Right: a link. The first kind isn't a count or a fact, and `weight_unit` scores 94 for `weight_units`. In the second, NOTES.md says that a word such as id earns 30. `sid` on both sides scores 75, and even the unrelated `zz_id` scores 51 for `students.s_id`.
- Seen: nothing is proposed. Each has a `name_similarity` of 0, and scores 32.

**7. `manager_id` is missed if its collection's name has the word manager.**
- Input: `employee_manager` has the key `employee_id`, 1 to 200. Its `manager_id` is 1 to 12, repeated.
- Right: a link to its own key. README.md says that manager, at the end of a name, suggests the field's own collection, and in `employees` it scores 82.
- Seen: nothing is proposed, and the score is 2. It's the same for `employees_with_managers`.

**8. Different words are taken for one, so a counter or a flag is linked.**
- Input: `stats` and `passes` each have the key `id`, 1 to 1,000. `invoices` has 100 rows. Its `state` is 1 to 4, repeated, and its `paid` is 1 in 90 rows and otherwise 0.
- Right: no link, by rule 6. Neither name is the singular of its target's, or an abbreviation of it. `settled`, with the values of `paid`, isn't proposed.
- Seen: `invoices.state -> stats.id: score 91, many to one, exact` and `invoices.paid -> passes.id: score 52, many to one, 1 orphan`. Both have a `name_similarity` of 100.

### For the owner to decide
These may be deliberate, but each could hurt a user. I saw them all.

- **Targets that a limit leaves out can fill the memory.** I made 150 collections of 20,000 to 40,000 rows, each with a counting `id` and three random references that name their targets. With a limit of 1, the answer was 450 exact links, but it took **12 GB** and 98 s. With 100 collections it took 5.7 GB and 49 s, where a `min_score` of 90 gave as many links in 0.8 GB and 13 s. README.md says that a limit doesn't make the search quicker, but its figure for an export of that size is 1 GB.
- **Using more of a key can hide a link.** Of 1,000 `users`, a `buyer_id` that uses the first 850 scores 47, while a `seller_id` that uses every third of those scores 54. And a `created_by` that uses all of 20 users scores 51, but an `updated_by` that also has one orphaned row in 1,000 scores 49.
- **Irregular plurals aren't known,** though README.md says "English plurals". Using the first 15 of 20 ids, `diagnosis_id` scores 93 for `diagnosis`, but 45 for `diagnoses`. `analyses`, `shelves`, `salesmen` and `criteria` are missed in the same way.
- **An accent that's a separate character,** as in some systems' file names, hides a name. With those values, `élève_id` scores 93 for `élèves.csv`, and 45 if the file's accents are decomposed.
- **A single letter doesn't tell a pair's fields apart.** On a full grid, `units.(tile_x, tile_y)` and `units.(tile_y, tile_x)` tie at 92 for `tiles.(x, y)`.
