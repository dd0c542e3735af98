import text_search
import unicode

// With so few pieces, a search often matches. They have capitals, accents and each kind of space.
table Piece      | text: Str {
  plain_e        | "e"
  capital_e      | "É"
  accent         | "\u{301}"
  s              | "s"
  sharp_s        | "ß"
  space          | " "
  tab            | "\t"
  no_break_space | "\u{a0}"
  wide_space     | "\u{3000}"
}

type Pieces = List<Piece> where it.size <= 5
data Entered { name: Pieces, pack: Pieces, place: Pieces, supplier: Pieces, note: Pieces }

fn spelled(pieces: [Piece]) -> Text { pieces.map(piece => piece.text).join("") }

fn Entered.on(self, tile: Tile) -> Tile {
  Tile {
    ..tile,
    name: spelled(@name),
    pack: spelled(@pack),
    place: spelled(@place),
    supplier: spelled(@supplier),
    note: spelled(@note),
  }
}

test "a supply is found if each word is in one of its five details" (
  entered: Entered,
  blank: Tile,
  typed: Pieces,
) {
  (tile, search) = (entered.on(blank), spelled(typed))
  details: [Str] = [tile.name, tile.pack, tile.place, tile.supplier, tile.note]
  expect finds(search, tile)
    == unicode.words(search).all(word => details.any(it => text_search.contains(it, word)))
}

test "any stretch of a supply's name and place finds it" (entered: Entered, blank: Tile) {
  pieces = entered.name + [Piece.space] + entered.place
  for end in 0..=pieces.size {
    for start in 0..=end { expect finds(spelled(pieces[start..end]), entered.on(blank)) }
  }
}

test "whatever was found as one phrase is still found" (
  entered: Entered,
  blank: Tile,
  typed: Pieces,
) {
  (tile, search) = (entered.on(blank), spelled(typed))
  if text_search.contains("{tile.name} {tile.place}", search.trim()) { expect finds(search, tile) }
}

test "adding a word never brings in another supply" (
  entered: Entered,
  blank: Tile,
  first: Pieces,
  second: Pieces,
) {
  (tile, one, other) = (entered.on(blank), spelled(first), spelled(second))
  expect finds("{one} {other}", tile) == (finds(one, tile) and finds(other, tile))
}

test "a found tile shows every word, and no detail that it doesn't need" (
  entered: Entered,
  blank: Tile,
  typed: Pieces,
) {
  (tile, search) = (entered.on(blank), spelled(typed))
  words = text_search.fold(search).words().list()
  usual = text_search.fold("{tile.name} {tile.pack} {tile.place}")
  added = reasons(search, tile).map(line => text_search.fold(line))
  shown = "{usual} {added.join(" ")}"
  expect finds(search, tile) == words.all(word => shown.contains(word))
  expect added.all(line => words.any(word => line.contains(word) and not usual.contains(word)))
}

fn tea(blank: Tile) -> Tile {
  Tile { ..blank, name: "Tea", pack: "Box", place: "Kitchen", supplier: "Acme", note: "Acme no. 7" }
}

test "a word can't run from one detail into the next" (blank: Tile) {
  expect finds("box\u{a0}tea\u{3000}kit", tea(blank))
  expect not finds(
    each("teabox", "boxkitchen", "teakitchen", "kitchenacme", "acmeacme"),
    tea(blank),
  )
}

test "a word in both the supplier and the note shows both, once each" (blank: Tile) {
  expect reasons(each("acme", "acme ACME 7"), tea(blank)) == ["Bought from Acme", "Acme no. 7"]
}

test "the words before a supplier aren't searched" (blank: Tile) {
  expect not finds("bought", tea(blank))
}
