import text_search

// With so few pieces, a search often matches. They have capitals, accents and each kind of space.
table Piece      | text: Str {
  plain_e        | "e"
  capital_e      | "É"
  accent         | "\u{301}"
  s              | "s"
  sharp_s        | "ß"
  space          | " "
  tab            | "\t"
  no_break_space | "\u{a0}"
  wide_space     | "\u{3000}"
}

type Pieces = List<Piece> where it.size <= 5
data Entered { name: Pieces, pack: Pieces, place: Pieces }

fn spelled(pieces: [Piece]) -> Text { pieces.map(piece => piece.text).join("") }

fn Entered.on(self, tile: Tile) -> Tile {
  Tile { ..tile, name: spelled(@name), pack: spelled(@pack), place: spelled(@place) }
}

test "any stretch of a supply's name and place finds it" (entered: Entered, blank: Tile) {
  pieces = entered.name + [Piece.space] + entered.place
  for end in 0..=pieces.size {
    for start in 0..=end { expect finds(spelled(pieces[start..end]), entered.on(blank)) }
  }
}

test "whatever was found as one phrase is still found" (
  entered: Entered,
  blank: Tile,
  typed: Pieces,
) {
  (tile, search) = (entered.on(blank), spelled(typed))
  if text_search.contains("{tile.name} {tile.place}", search.trim()) { expect finds(search, tile) }
}

test "adding a word never brings in another supply" (
  entered: Entered,
  blank: Tile,
  first: Pieces,
  second: Pieces,
) {
  (tile, one, other) = (entered.on(blank), spelled(first), spelled(second))
  expect finds("{one} {other}", tile) == (finds(one, tile) and finds(other, tile))
}

test "a word can't run from one detail into the next" (blank: Tile) {
  tile = Tile { ..blank, name: "Tea", pack: "Box", place: "Kitchen" }
  expect finds("box\u{a0}tea\u{3000}kit", tile)
  expect not finds(each("teabox", "boxkitchen", "teakitchen"), tile)
}
