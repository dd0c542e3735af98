// Finding supplies by the words that someone has typed.
import text_search
import unicode
import ../../src/closet { Tile }

pub fn finds(search: Str, tile: Tile) -> Bool {
  missing = words_not_shown(search, tile)
  if missing.is_empty() { return true }
  other_details = text_search.fold("{tile.supplier} {tile.note}")
  missing.all(word => other_details.contains(word))
}

pub proof fn more_words_find_no_more(shorter: Str, longer: Str, tile: Tile) {
  require every word in words_of(shorter) { words_of(longer).has(word) }

  claim if finds(longer, tile) { finds(shorter, tile) }
}

// The lines that a tile adds, to show why it was found.
pub fn reasons(search: Str, tile: Tile) -> List<Text> {
  missing = words_not_shown(search, tile)
  if missing.is_empty() { return [] }
  var lines = List<Text>()
  if has_any(tile.supplier, missing) { lines.push("Bought from {tile.supplier}") }
  if has_any(tile.note, missing) { lines.push(tile.note) }
  lines
}

// Words and details are folded, which takes away capitals and accents. Folding also makes a
// no-break space a plain one, so that has to end a word too.
fn words_of(search: Str) -> List<Text> { unicode.words(search).map(text_search.fold) }

// A tile always shows its name and pack, and its place is in the heading above it.
fn words_not_shown(search: Str, tile: Tile) -> List<Text> {
  shown = text_search.fold("{tile.name} {tile.pack} {tile.place}")
  words_of(search).filter(word => not shown.contains(word))
}

fn has_any(detail: Str, words: [Text]) -> Bool {
  folded = text_search.fold(detail)
  words.any(word => folded.contains(word))
}
