# Notes

## Open questions about the spec
Each has the answer that the app gives today.

- **Does part of an order count as "a delivery", at which extra packs replace waiting ones?** Yes.
  So keep 6, open 2, order them, cut to 2, receive 1 and open 3: the advice is 2, though one pack was
  still on order. If extra packs had to wait for the whole order, it would be 4.

## Rules that must always hold

### Who may see and do what
- A visitor, or someone who has joined and is waiting to be let in, sees nothing of the closet and
  changes nothing in it.
- Staff see each shelf and its latest report, make reports, and undo their own.
- Only buyers and admins add or change supplies, order, receive, and undo what others did. Only they
  see suppliers, buying notes, histories, advice and people's email addresses.
- Buyers let in, invite and disable staff. Only admins give other roles.
- Nobody can do anything in someone else's name.

### The closet
- When two people report the same opening from the same view of the shelf, only one replacement is
  listed. That goes for a bare shelf too.
- A shelf is reported bare at most once between deliveries.
- A report never takes a pack off the buyer's list.
- Every pack that a shelf is short of is either on the list or on order.
- Two buyers who see the same list don't both order it, or both receive the same delivery.
- No more packs are received than are on order.
- The advised number of spares equals the most packs ever opened and not yet replaced at one time.
- A cut in spares hides no waiting pack while anything is listed or on order.
- A supply's history is never rewritten. Only its latest step can be undone, and only for a week.

## Other rules that a user would notice
- A supply keeps 1 to 99 spares, and its shelf is taken to be full when it's added.
- A bare shelf counts as the opening of every pack that was thought to be there, and of the one in
  use. So a bare shelf with two spares is three packs to replace.
- Two screens have "the same view of the shelf" if they've shown the same reports for that supply. An
  order or a delivery in between doesn't make an opening a different one.
- An opening is believed even if the app knows of no spare there, and its replacement is listed. If
  that shelf is then found bare, the pack that was in use is listed too.
- The replacement for a spare that the app didn't know of isn't counted as an extra pack.
- "Found none" asks first if the tile shows a spare, or within ten minutes of a delivery by the
  server's clock. It says how many spares should be there, and that a delivery has just come if one
  has. Declining saves nothing, and confirming reports the shelf as it was shown at the first tap.
- A shelf stays bare until a delivery is received, whose first pack goes straight into use.
- A bare shelf takes an opening while packs are on order, and otherwise takes no report. The page
  always asks first, in one question, which says that the delivery's first pack is already counted
  and names any recent opening. The opening is listed, counted and undone like any other.
- While such an opening stands, and the shelf is bare with packs on order, its tile and its line
  under "On the way" say that the delivery may have come.
- A report of a bare shelf is refused if a delivery has come since the reporter's screen was drawn.
- An opening is refused if the reporter's screen showed a report that has since been undone, and a
  bare shelf if it showed such a delivery. They're asked to look again.
- Within ten minutes of an opening, by the server's clock, the page asks the next reporter whether
  theirs is another pack. An opening stops being recent once the shelf is found bare.
- The buyer may order more or fewer packs than are listed, up to 999 at a time, and may receive part
  of an order. Canceled packs go back on the list. If over 999 are on order, a press receives or
  cancels 999 of them.
- An order, a delivery or a cancellation is refused if any of the three has been saved for that
  supply since the buyer's screen was drawn, even if the numbers look the same again. One that has
  been undone doesn't count, so the press is then taken.
- "Ordered all" orders every line or none, and its Undo takes back every line or none. It isn't
  offered if a line has over 999 packs.
- Any pack that arrives replaces an opened one, if one is waiting.
- A large order or a cut in spares can leave extra packs. If no pack is waiting, an extra one replaces
  an opened one at once.
- Raising a supply's spares lists the new packs to buy. Those don't count as opened.
- Once an opened pack is waiting, and for as long as anything is listed or on order, a cut shortens
  the list but not the count of waiting packs. Every further opened pack adds to that count, even if
  the shelf has extra ones.
- Extra packs replace waiting ones only at a delivery, or once nothing is listed or on order. In the
  second case they count again if the spares are put back before the next report or delivery, so two
  changes of spares in a row act as the second alone.
- Saved steps keep their counts when a rule changes, and the next report goes on from the latest.
- The advice covers a supply's whole history, even a freak wait long ago, so it only goes down when a
  step is undone. The buyer sees every wait, and may keep another number.
- An older mistake can't be struck out, except by undoing every later step too.
- An undo leaves no trace, and a buyer can undo a whole week, a step at a time. If a report is undone,
  a repeat that was refused because of it isn't brought back.
- Advice above 99 shows the true number with no button, and says that a supply keeps 99 at most.
- A supply is said to have too many spares only once a delivery has replaced an opened pack.
- No two supplies in the closet have the same name, whatever their capitals.
- A supply can be retired once nothing is on order. It keeps its history, and can be brought back.
- A buyer can load a sample, but only into an empty closet. Its supplies are retired like any others.
- Two people may have the same name, even "Admin". Tiles and histories show only names.
- "Turn away" disables only someone who is still waiting. If they've been let in, it says so and
  changes nothing.
