// Finding supplies by the words that someone has typed.
import text_search
import unicode
import ../../src/closet { Tile }

pub fn finds(search: Str, tile: Tile) -> Bool {
  // text_search takes a no-break space for a plain one, so it has to end a word too.
  words = unicode.words(search)
  words.all(word => always_shows(tile, word))
}

// The place is in the heading above the tile.
fn always_shows(tile: Tile, word: Str) -> Bool {
  text_search.contains(tile.name, word)
    or text_search.contains(tile.pack, word)
    or text_search.contains(tile.place, word)
}
