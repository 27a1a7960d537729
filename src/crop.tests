// The ways in which a keyboard, a tablet or a pasted list may write each piece of a name.
table Piece | spellings: [Str; 4] {
  red       | ["Red", "RED", "R\u{ad}ed", "red\u{200b}"]
  cafe      | ["Café", "CAFÉ", "Cafe\u{301}", "\u{feff}café"]
  o_hara    | ["O'Hara", "O’Hara", "o‘hara", "O'Hara\u{200e}"]
  gap       | [" ", "  ", "\u{a0}", "\t"]
}

type Spelling = Int where 0 <= it < 4
type TypedName = List<(Piece, Spelling)> where it.size <= 5

fn crop_of(name: TypedName) -> Crop {
  typed = name.map(((piece, spelling)) => piece.spellings[spelling]).join("")
  Crop.of("gerda", :rose, "Pink{typed}")
}

// What someone would read aloud, in which a gap only counts once, and only between words.
fn as_read(name: TypedName) -> List<Piece> {
  var pieces = List<Piece>()
  for (piece, _) in name {
    if piece is not :gap or pieces.last() != :gap { pieces.push(piece) }
  }

  if pieces.last() == :gap { _ = pieces.pop() }
  pieces
}

test "two names are of the same variety just when they read the same" (
  one: TypedName,
  other: TypedName,
) {
  expect crop_of(one) == crop_of(as_read(one).map(piece => (piece, Spelling(0))))
  expect (crop_of(one) == crop_of(other)) == (as_read(one) == as_read(other))
}
