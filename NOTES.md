# Notes

## Open questions
- **What is "coverage"?** It can mean how much of a field is found in the key, or how much of the key the field uses. Both count toward the score. The first is called `containment`, and the second `coverage`.
- **Is a pair with one null an orphan?** As in SQL, it isn't: the row refers to nothing, and is left out.
- **What if a declared key repeats a value?** Exports are often untidy, so it's accepted, and the link's cardinality ends in "to many".
- **What about a key of three or more fields?** The spec stops at two, so it's refused, rather than silently passed over.

## Rules that must always hold
1. A link that's called exact has no orphaned value, apart from nulls.
2. I'm shown every orphaned value of a link, and nothing that's really in the key is called an orphan.
3. A two-field link is tested as pairs: both values have to be in the same row of the target.
4. If a field fits several targets equally well, I'm shown all of them.
5. A link's cardinality is what my records really have.
6. A flag or a simple counter isn't proposed just because its small numbers are also in a key.
7. The order of my collections, fields and rows doesn't change what's proposed.
