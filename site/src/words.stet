// Phrases that several screens use.

// A batch's vases have consecutive numbers.
pub fn number_range(numbers: [Int]) -> Text {
  first = numbers.first() else return ""
  if numbers.size == 1 { "{first}" } else { "{first}–{first + numbers.size - 1}" }
}
