// What someone is asked before a report that may be a repeat or a mistake.
import widgets/dialog
import ../../src/closet { Tile }
import ../../src/shelf { Report }
import ./stock_views { describe_report, spares }

// Returns whether to send the report, which is true at once if there's nothing to ask.
pub fn confirm(tile: Tile, report: Report) -> Bool {
  match report {
    :opened => await is_another_pack(tile)
    :found_bare => await is_really_bare(tile)
  }
}

fn is_another_pack(tile: Tile) -> Bool {
  var counted = List<Text>()
  if tile.stock.is_bare {
    counted.push("The delivery's first pack is already counted.")
  }

  if tile.last_report is some(last) and last.report is :opened and last.is_recent {
    counted.push("{describe_report(last)} in the last few minutes, and that's been counted.")
  }

  if counted.is_empty() { return true }
  await dialog.confirm(
    "Is this another pack of {tile.name}?",
    detail: counted.join(" "),
    accept: "It's another pack",
    decline: if tile.stock.is_bare { "It's already counted" } else { "It's the same one" },
  )
}

fn is_really_bare(tile: Tile) -> Bool {
  left = tile.stock.spares_left
  if left == 0 and not tile.is_delivery_recent { return true }
  delivery = if tile.is_delivery_recent { "A delivery has just come. " } else { "" }
  await dialog.confirm(
    "Is there really no {tile.name} left?",
    detail: "{delivery}{spares(left)} should be there, besides the pack in use.",
    accept: "There's none left",
    decline: "I'll look again",
  )
}
