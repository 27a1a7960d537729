// The kinds of flower that the room tests. Judges see a vase's flower, so it's chosen from this
// list and never typed, which keeps a grower's name out of it.
pub table Flower | label: Str {
  rose           | "Rose"
  tulip          | "Tulip"
  chrysanthemum  | "Chrysanthemum"
  gerbera        | "Gerbera"
  lily           | "Lily"
  lisianthus     | "Lisianthus"
  freesia        | "Freesia"
  carnation      | "Carnation"
  peony          | "Peony"
  hydrangea      | "Hydrangea"
  sunflower      | "Sunflower"
  mixed          | "Mixed bouquet"
  other          | "Other flower"
}

// Why a judge would discard a vase.
pub table Flaw | label: Str {
  wilting      | "Wilting"
  bent_neck    | "Bent neck"
  petal_drop   | "Petal drop"
  faded        | "Faded color"
  botrytis     | "Botrytis"
  poor_leaves  | "Poor leaves"
  not_opening  | "Not opening"
}
