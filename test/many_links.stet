// Fails if a few more rows take much more time, just because they're many links to one large key.

import references { Allowances, Collection, Options, Row }

const user_count = 500_000
const many = 2000

// It should take about the same time, and this leaves room for a busy machine.
const most_slowdown = 10

fn user(number: Int) -> Row { ["u{number}", "t{number % 7}"] }

// Returns the least time, of three tries, that it takes to find this many links to the key.
fn time_for(link_count: Int, key: List<Text>, allow: Allowances) -> Duration {
  fields: List<Text> = ["user_id", "tenant"]
  var collections = List.filled_by(link_count, at => {
    // Each has a user from every part of the key, and an orphan.
    rows = List.filled_by(11, part => user(at + part * user_count / 10))
    Collection { name: "log{at}", fields, rows }
  })

  users = List.filled_by(user_count, at => user(at))
  collections.push(Collection { name: "users", fields, rows: users, keys: [key] })

  times = List.filled_by(3, _ => {
    start = Clock.monotonic()
    if references.discover(collections, Options { allow }).size != link_count {
      panic("every link should be found")
    }

    Clock.monotonic() - start
  })

  times.min() else panic("there were three tries")
}

fn is_quick_for(key: List<Text>, allow: Allowances) -> Bool {
  (for_one, for_many) = (time_for(1, key, allow), time_for(many, key, allow))
  Console.print("({key.join(", ")}): one link in {for_one}, and {many} in {for_many}")
  for_many <= for_one * most_slowdown
}

fn main() -> u8 {
  verdicts = [
    is_quick_for(["user_id"], Allowances {}),
    is_quick_for(["tenant", "user_id"], Allowances {}),
    is_quick_for(["user_id"], Allowances { case: true }),
  ]

  if verdicts == [true, true, true] { 0 } else { 1 }
}
