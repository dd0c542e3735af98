# Notes

## Open questions about the spec
Each has the answer that the app gives today.

- **Does a bare shelf count as an opening?** Yes. Every pack that was thought to be there has gone,
  the one in use too, so a bare shelf with two spares is three packs to replace. If it didn't count,
  the advice could never be to keep more.
- **What is "the same view of the shelf"?** Two screens that have shown the same reports for that
  supply. An order or a delivery in between doesn't make an opening a different one.
- **Is a pack "not yet replaced" if nobody needs to buy its replacement?** No. When a shelf has more
  than it should, after a large order or a cut in its spares, an extra pack replaces an opened one
  at once. Otherwise, following advice to keep fewer would soon bring advice to keep more. The cost
  is that a cut can hide a busy wait: keep 6, open 2, order them, cut to 2, and open 3 more before
  they come. The advice is 2, where the spec's words give 5.
- **Does "ever" include a freak week long ago?** Yes, as the spec says, so the advised number only
  goes down when a mistake is undone. The buyer sees every wait, and may keep another number.
- **Can an older mistake be struck out?** No. A stray "Found none" takes one tap, and sets the advice
  above the spares kept. Undoing it means undoing every later step too, and after a week it's there
  for good. The alternative is to let a buyer strike out any report.
- **Should "Found none" ask first, just after a delivery?** It doesn't. Someone who saw the shelf
  bare, and reports it once their screen has shown the delivery, lists a whole shelf again. The page
  could ask for ten minutes, as it does after an opening.
- **What if packs reach a bare shelf before they're marked received?** Staff can't report opening
  them until then, so those go unlisted. The alternative is to believe the opening.
- **When a spare that the app didn't know of is replaced, is its replacement an extra pack?** No. So
  the real shelf has more than the app shows, and following the advice buys them a second time. The
  alternative is to count it as extra, which would trust a mistaken report as well.
- **Should an undo leave a trace?** It leaves none, and a buyer can undo a whole week, a step at a
  time. If a report is undone, a repeat that was refused because of it isn't brought back.
- **May two people have the same name?** Yes, even "Admin". Tiles and histories show only names, so
  they can't be told apart there. The alternative is to refuse a name that's taken.

## Rules that must always hold

### Who may see and do what
- A visitor, or someone who has joined and is waiting to be let in, sees nothing of the closet and
  changes nothing in it.
- Staff see each shelf and its latest report, make reports, and undo their own.
- Only buyers and admins add or change supplies, order, receive, and undo what others did. Only they
  see suppliers, buying notes, histories, advice and people's email addresses.
- Buyers let in, invite and disable staff. Only admins give other roles.
- Nobody can do anything in someone else's name.

### The closet
- When two people report the same opening from the same view of the shelf, only one replacement is
  listed.
- A report never takes a pack off the buyer's list.
- Every pack that a shelf is short of is either on the list or on order.
- Two buyers who see the same list don't both order it, or both receive the same delivery.
- No more packs are received than are on order.
- The advised number of spares equals the most packs ever opened and not yet replaced at one time.
- A supply's history is never rewritten. Only its latest step can be undone, and only for a week.

## Other rules that a user would notice
- A supply keeps 1 to 99 spares, and its shelf is taken to be full when it's added.
- An opening is believed even if the app knows of no spare there, and its replacement is listed. If
  that shelf is then found bare, the pack that was in use is listed too.
- A bare shelf takes no more reports until a delivery, whose first pack goes straight into use.
- A report of a bare shelf is refused if a delivery has come since the reporter's screen was drawn.
- An opening is refused if the reporter's screen showed a report that has since been undone, and a
  bare shelf if it showed such a delivery. They're asked to look again.
- Within ten minutes of an opening, by the server's clock, the page asks the next reporter whether
  theirs is another pack.
- The buyer may order more or fewer packs than are listed, up to 999 at a time, and may receive part
  of an order. Canceled packs go back on the list. If over 999 are on order, a press receives or
  cancels 999 of them.
- An order, a delivery or a cancellation is refused if any of the three has been saved for that
  supply since the buyer's screen was drawn, even if the numbers look the same again.
- "Ordered all" orders every line or none, and its Undo takes back every line or none.
- Any pack that arrives replaces an opened one, if one is waiting.
- Raising a supply's spares lists the new packs to buy. Those don't count as opened.
- Cutting its spares first drops new spares that haven't come, and then opened packs, which no longer
  count as waiting to be replaced. They count again if the spares are put back before the next
  report or delivery.
- A supply is said to have too many spares only once a delivery has replaced an opened pack.
- No two supplies in the closet have the same name, whatever their capitals.
- A supply can be retired once nothing is on order. It keeps its history, and can be brought back.
- A buyer can load a sample, but only into an empty closet. Its supplies are retired like any others.
