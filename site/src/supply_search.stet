// Finding supplies by the words that someone has typed.
import text_search
import unicode
import ../../src/closet { Tile }

pub fn finds(search: Str, tile: Tile) -> Bool {
  words_of(search).all(word => {
    always_shows(tile, word)
      or text_search.contains(tile.supplier, word)
      or text_search.contains(tile.note, word)
  })
}

pub proof fn more_words_find_no_more(shorter: Str, longer: Str, tile: Tile) {
  require every word in words_of(shorter) { words_of(longer).has(word) }

  claim if finds(longer, tile) { finds(shorter, tile) }
}

// The lines that a tile adds, to show why it was found.
pub fn reasons(search: Str, tile: Tile) -> List<Text> {
  unexplained = words_of(search).filter(word => not always_shows(tile, word))
  var lines = List<Text>()
  if has_any(tile.supplier, unexplained) { lines.push("Bought from {tile.supplier}") }
  if has_any(tile.note, unexplained) { lines.push(tile.note) }
  lines
}

// text_search takes a no-break space for a plain one, so it has to end a word too.
fn words_of(search: Str) -> List<Str> { unicode.words(search) }

// The place is in the heading above the tile.
fn always_shows(tile: Tile, word: Str) -> Bool {
  text_search.contains(tile.name, word)
    or text_search.contains(tile.pack, word)
    or text_search.contains(tile.place, word)
}

fn has_any(detail: Str, words: [Str]) -> Bool {
  words.any(word => text_search.contains(detail, word))
}
