// Phrases that several screens use.
import ../../src/roles { Role }

pub table role_name(role: Role) -> Str {
  :grower => "Grower"
  :judge  => "Judge"
  :keeper => "Keeper"
  :admin  => "Admin"
}

// A batch's vases have consecutive numbers.
pub fn number_range(numbers: [Int]) -> Text {
  first = numbers.first() else return ""
  if numbers.size == 1 { "{first}" } else { "{first}–{first + numbers.size - 1}" }
}
