# Notes

## Open questions
- **Should `ratings.manager_rating` still be proposed?** It is, at 60, if its values are 1 to 5. Manager is an ordinary word there, but the name ends in the collection's whole name, and `ratings.peer_rating` scores the same. Refusing those would take a new rule, which would also miss `orders.original_order` and `pages.next_page`.

## Rules that must always hold
These hold with any allowances, and any limit on targets.

1. A link that's called exact has no orphaned value, apart from nulls, and nothing respelled.
2. I'm shown every orphaned value of a link, and nothing that's really in the key is called an orphan.
3. A two-field link is tested as pairs: both values have to be in the same row of the target.
4. If a field fits several targets equally well, I'm shown all of them.
5. A link's cardinality is what my records really have.
6. A flag or a simple counter isn't proposed just because its small numbers are also in a key.
7. The order of my collections, fields and rows doesn't change what's proposed.
8. A flag or a counter isn't linked to its own collection just because its name has a word such as manager before the word that says what it is, even if its collection's name has that word. The exception is parent, as README.md says.
9. A collection's own row numbers, in a field that's given as a key by itself, aren't proposed as a link or half of one, by default, unless their name suggests the target's collection.
10. Putting a folder or a schema before a name such as `users`, or a file's ending such as `.csv` after it, changes no link, score or tie.
11. Reading CSV never drops a column that has a value.
12. Every value of a link that isn't in the key as spelled is shown just once, as respelled or as an orphan, with the right number of rows.
13. A respelled value is shown with every key value that differs from it only in ways that I allowed, and with no other.
14. An allowance never changes the cardinality of an exact link, or stops it being exact.
15. The limit on targets only removes links. Those that remain, and the proposals, are just as they'd be without it, and in the same order.
16. No target is left out while a weaker one of the same proposal is shown, and a limit never splits a tie.
17. The targets that a proposal shows, and the number that it says were left out, add up to those that it has with no limit.
18. If most of the values that a field shares with a key are texts longer than a letter, a single letter among them never stops them being distinctive.
19. A counting key's abbreviation of its own collection's last word is no hint of any other word.
20. A name that states a count still does so with digits or single letters after it.
21. The search's shortcuts lose no link, and change no score.

## Other rules
- Both meanings of the spec's "coverage" count toward the score: how much of a field is in the key (`containment`), and how much of the key the field uses (`coverage`).
- A name gives a hint if its `name_similarity` is 30 or more, which is what a word such as id earns. `customer_age` has 22.
- If no part of a collection's name qualifies as its short name, its folder and ending count too, so `sales/2026.csv` is compared as the words sales and csv.
- The words such as id are id, fk, ref, key, uuid, guid and by. Of their plurals, only ids keeps a name from being a count, and only as a word by itself. So `api_keys`, `userids` and `userIDs`, whose words are user, i and ds, are counts.
- A count is still compared with the name of the key's field, so that a link such as orders.days -> terms.days is found. With the values 1 to 7, `users` and `num_users` are proposed for users.user_id at 64, though not for users.id. `max_users` is proposed for neither.
- A key of three or more fields is refused.
- "Equally well" means the same whole-number score. A target that's one point behind is a runner-up.
- A pair that fits one key both ways around has two links to it, and each counts as a target, toward `max_targets` and `left_out`.
- Proposals with equal scores, and tied targets, are in the order of their whole names.
- A link needs at least one value in common, once they're cleaned, whatever the options say.
- A collection may refer to itself, but a key isn't linked to itself.
- A key that's given twice, even with its fields swapped, counts once, in the order it was first given. That order is how its links are written, and changes no score.
- A two-field key is only a target as a pair. To have one of its fields tried alone, give that as a key too.
- If two keys fit each other, the direction that scores less has its score halved, and is marked `is_backward`. Both stand if they score the same, or if the one that scores less has the better name, beyond a word such as id.
- In a pair, the weaker field makes up three quarters of the score. But if either is a flag or a counter whose name gives no hint, the score is at most 49.
- A flag or a counter whose name gives no hint is only half of a link if more than its numbers say so. A quarter of the pairs that the key's values could make have to be missing from it, and the link has to avoid all those gaps, with more than 31 distinct pairs. The field has to use nine tenths of its half of the key. And at least five pairs have to fall into the gaps, on average, if their halves are shuffled.
- One word in common with the target is no hint in a pair either, so (tenant_id, store_rating) isn't linked to stores. A real pair with such a name, as (order_id, order_line_seq) may be, has to avoid the key's gaps, or needs a lower `min_score`.
- Ordinary numbers in a pair are only distinctive for avoiding a key's gaps if they pass the same test for luck as a flag.
- A field whose name gives no hint is a counter if the numbers that it shares with the key lie within a range of 31, and it fills at least half of that range.
- Row numbers are still a counter with gaps or repeats, if they fill at least half their range, and no more than about a tenth are repeats. That holds against any collection that their name doesn't suggest, whatever the shared values look like.
- If a counting key's collection ends in the same word as the target's, as order_lines and invoice_lines do, it takes the whole short name to suggest the target. And a key that's named for its own collection, as order_items.order_item_id is, doesn't suggest orders. That takes every word spelled out, so `order_itm_id` does suggest orders.
- The words that let a collection's own word be left aside after manager are those such as id, and code, no, nr, num, number and pk, anywhere in the name. "Of" isn't one.
- After a word such as manager, the only words of a two-field key that are left aside are those of the field that's being compared. So against (firm, id), `manager_firm` suggests `firm`, and not `id`.
- Digits and punctuation in a name only separate its words, so `level1` and `level2` are equally like `level_id`. But a name with a number isn't like a key's name that has some other number, so `column2` isn't like `column1`.
- Shared values are judged as texts unless most of them are whole numbers. They're then distinctive if more than half of the texts are longer than a letter, so an even split is ordinary. A letter here is any text of at most one byte, so `?` is one, and `É` isn't.
- A stray is a text among numbers, or a number that's far from the rest. Among up to 31 distinct values, that's further from 0 than 31 and than twice their count. Among more, it's further from the middle one than their count. A stray is still matched, or listed as an orphan.
- In ordering values and judging their shape, a whole number may have a sign, leading zeros, spaces around it, and a point with only zeros after it. It has to fit in a signed 64 bits, or it counts as a text. The allowance for numbers has no such limit.
- Only rows that refer or are referred to count toward a cardinality, so a repeated orphan doesn't make a link many to one.
- Orphans are listed with whole numbers first, by value, and then other texts by their bytes. Two spellings of one number go by their bytes too.
- Allowances only clean cells. They don't apply to names, or to the spellings of `nulls` in `read_csv`.
- In CSV, a heading or a cell of just spaces isn't empty. A key that names the empty field keeps every column with an empty heading, since it can't say which it means.
- An empty text in a row that the caller builds is a value. Only `none` is null.
