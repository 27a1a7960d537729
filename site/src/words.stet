// Phrases that several screens use.
import ../../src/roles { Role }

pub table role_name(role: Role) -> Str {
  :grower => "Grower"
  :judge  => "Judge"
  :keeper => "Keeper"
  :admin  => "Admin"
}

// A batch's vases have consecutive numbers.
pub fn number_range(numbers: [Int]) -> Text {
  first = numbers.first() else return ""
  if numbers.size == 1 { "{first}" } else { "{first}–{first + numbers.size - 1}" }
}

pub fn days(count: Int) -> Text { count.with_noun("day", "days") }

pub fn finished(count: Int) -> Text { count.with_noun("finished vase", "finished vases") }

pub fn reached(count: Int, total: Int) -> Text { "Reached by {count} of {finished(total)}" }

pub fn withdrawn(count: Int) -> Text {
  if count == 1 {
    "1 withdrawn, which doesn't count"
  } else {
    "{count} withdrawn, which don't count"
  }
}

pub fn tally(keeps: Int, discards: Int) -> Text {
  if keeps + discards == 0 { return "No votes" }
  if keeps == discards { "Tied, {keeps} each" } else { "{keeps} keep, {discards} discard" }
}
