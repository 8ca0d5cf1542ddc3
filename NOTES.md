# Notes

## Rules that must always hold
These hold with any allowances, and any limit on targets.

What I'm told about my records:
- Every value of a link that isn't in the key as spelled, apart from nulls, is shown just once, as respelled or as an orphan, with the right number of rows. Nothing that's really in the key is shown so, and a link that's called exact has no such value.
- A respelled value is shown with every key value that differs from it only in ways that I allowed, and with no other.
- A two-field link is tested as pairs: both values have to be in the same row of the target.
- A link's cardinality is what my records really have. An allowance never changes that of an exact link, or stops it being exact.
- Reading CSV never drops a column that has a value.

Which links I'm shown:
- If a field fits several targets equally well, I'm shown all of them.
- A limit on targets only removes a proposal's weakest links, never splits a tie, and counts just those that it removes. The proposals, and the links that remain, are as they'd be without it, and in the same order.
- The search's shortcuts lose no link, and change no score.
- The order of my collections, fields and rows doesn't change what's proposed.
- Putting a folder or a schema before a name such as `users`, or one of the endings that README.md lists after it, changes no link, score or tie.

How names and values are judged, apart from the limits that README.md lists:
- A flag or a simple counter isn't proposed just because its small numbers are also in a key.
- Nor is it linked to its own collection just because its name has a word such as manager before the word that says what it is, even if its collection's name has that word. The exception is parent.
- A collection's own row numbers, in a field that's given as a key by itself, aren't proposed as a link or half of one, by default, unless their name suggests the target's collection. Such a key's abbreviation of its own collection's last word is no hint of any other word.
- If most of the values that a field shares with a key are texts longer than a letter, a single letter among them never stops them being distinctive.
- A name that states a count also does so with digits or single letters after it.

## Other rules

### Keys, links and their order
- A link needs at least one value in common, once they're cleaned, whatever the options say.
- A key that's given twice, even with its fields swapped, counts once, in the order it was first given. That order is how its links are written.
- A two-field key is only a target as a pair. To have one of its fields tried alone, give that as a key too.
- A pair that fits one key both ways around has two links to it, and each counts as a target, toward `max_targets` and `left_out`.
- If two keys fit each other, the direction that scores less has its score halved, and is marked `is_backward`. Both stand if they score the same, or if the one that scores less has the better name, beyond a word such as id.
- Only rows that refer or are referred to count toward a cardinality, so a repeated orphan doesn't make a link many to one.
- Proposals with equal scores, and tied targets, are in the order of their whole names.
- Orphans are listed with whole numbers first, by value, and then other texts by their bytes. Two spellings of one number go by their bytes too.

### Names
- The words such as id are id, fk, ref, key, uuid, guid and by, and one earns a `name_similarity` of 30. Of their plurals, only ids keeps a name from being a count, and only as a word by itself. So `api_keys`, `userids` and `userIDs`, whose words are user, i and ds, are counts.
- After a word such as manager, the words that let a collection's own word be left aside are those such as id, and code, no, nr, num, number and pk, anywhere in the name. "Of" isn't one. The only words of a two-field key that are left aside are those of the field that's being compared, so against (firm, id), `manager_firm` suggests `firm`, and not `id`.
- If a counting key's collection ends in the same word as the target's, as order_lines and invoice_lines do, it takes the whole short name to suggest the target. And a key that's named for its own collection, as order_items.order_item_id is, doesn't suggest orders. That takes every word spelled out, so `order_itm_id` does suggest orders.
- Digits and punctuation in a name only separate its words, so `level1` and `level2` are equally like `level_id`, and the short name `sales/2026.csv` has the words sales and csv. But a name with a number isn't like a key's name that has some other number, so `column2` isn't like `column1`.

### Values
- In ordering values and judging their shape, a whole number may have a sign, leading zeros, spaces around it, and a point with only zeros after it. It has to fit in a signed 64 bits, or it counts as a text.
- Shared values are judged as texts unless most of them are whole numbers. They're then distinctive if more than half of the texts are longer than a letter, so an even split is ordinary. A letter here is any text of at most one byte, so `?` is one, and `É` isn't.
- A field whose name gives no hint is a counter if the numbers that it shares with the key lie within a range of 31, and it fills at least half of that range.
- Row numbers with gaps or repeats are a counter if they fill at least half their range, and no more than about a tenth are repeats. That holds against any collection that their name doesn't suggest, whatever the shared values look like.
- A stray is a text among numbers, or a number that's far from the rest. Among up to 31 distinct values, that's further from 0 than 31 and than twice their count. Among more, it's further from the middle one than their count.
- In CSV, a heading or a cell of just spaces isn't empty. A key that names the empty field keeps every column with an empty heading, since it can't say which it means.

### Pairs
- In a pair, the weaker field makes up three quarters of the score. But if either is a flag or a counter whose name gives no hint, the score is at most 49. One word in common with the target is no hint, so (tenant_id, store_rating) isn't linked to stores, and a real pair such as (order_id, order_line_seq) has to avoid the key's gaps, or needs a lower `min_score`.
- Numbers or a flag in a pair are distinctive if the link avoids the key's gaps too well for luck. A quarter of the pairs that the key's values could make have to be missing from it, and the link has to avoid all those gaps, with more than 31 distinct pairs. At least five pairs have to fall into the gaps, on average, if their halves are shuffled. A flag or a counter also has to use nine tenths of its half of the key.
