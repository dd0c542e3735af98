# Notes

## Open questions about the spec
- Should undoing a step that was there before a screen opened stop a press on it? The ticket says that
  an undone step shouldn't. But if Orders opens with 2 packs listed and one report is then undone,
  "Ordered" would save 1 where the buyer may have bought 2. So that's stopped once, as long as the
  line's number has changed. So is a tile's Undo that would now remove an older report.

## Rules that must always hold

### Who may see and do what
- A visitor, or someone who has joined and is waiting to be let in, sees nothing of the closet and
  changes nothing in it.
- Staff see each shelf and its latest report, make reports, and undo their own.
- Only buyers and admins add or change supplies, order, receive, correct a shelf, strike out a report,
  and undo what others did. Only they see suppliers, buying notes, histories, advice and people's
  email addresses.
- Nothing that staff find by searching depends on a supplier or a buying note.
- Buyers let in, invite and disable staff. Only admins give other roles.
- Nobody can do anything in someone else's name.

### The closet
- When two people report the same opening from the same view of the shelf, only one replacement is
  listed. That goes for a bare shelf too.
- A shelf is reported bare at most once between deliveries or corrections, not counting struck
  reports.
- A report never takes a pack off the buyer's list.
- Every pack that a shelf is short of is either on the list or on order.
- Two buyers who see the same list don't both order it, or both receive the same delivery, without a
  warning. That's within the limit of ten minutes that README.md gives.
- No more packs are received than are on order.
- The advised number of spares equals the most packs ever opened and not yet replaced at one time.
  That's the highest count in the supply's history.
- The advice is never below the most packs, from reports that aren't struck, that were ever counted as
  waiting at one time.
- A buyer is never offered a cut to a number of spares that the supply was found bare with, or to
  fewer, unless that report is struck.
- While anything is listed or on order, a cut in spares hides no waiting pack until the next delivery
  of any size.
- With a report struck out, the shelf and list are exactly those of the same history without that
  report.
- A correction leaves the shelf at the number entered, with every pack that it lacks listed or on
  order, and doesn't change the advised number.
- Neither a correction nor a strike changes what's on order or how many spares are kept, or erases who
  did what and when.
- A supply's history is never rewritten. Only its latest step can be undone, and only for a week.

### Finding a supply
- A search finds every supply whose name, followed by a space and its place, has all that was typed.
- Adding a word to a search never brings in another supply.

## Other rules that a user would notice
- A supply keeps 1 to 99 spares, and its shelf is taken to be full when it's added.
- A bare shelf counts as the opening of every pack that was thought to be there, and of the one in
  use. So a bare shelf with two spares is three packs to replace.
- Two screens have "the same view of the shelf" if they've shown the same reports for that supply. An
  order or a delivery in between doesn't make an opening a different one.
- An opening is believed even if the app knows of no spare there, and its replacement is listed. If
  that shelf is then found bare, the pack that was in use is listed too.
- The replacement for a spare that the app didn't know of isn't counted as an extra pack.
- "Found none" asks first if the tile shows a spare, or within ten minutes of a delivery by the
  server's clock. It says how many spares should be there, and that a delivery has just come if one
  has. Declining saves nothing, and confirming reports the shelf as it was shown at the first tap.
- A shelf stays bare until a delivery is received, whose first pack goes straight into use, or until
  it's corrected or its "Found none" is struck out.
- A bare shelf takes an opening while packs are on order, and otherwise takes no report. The page
  always asks first, in one question, which says that the delivery's first pack is already counted
  and names any recent opening. The opening is listed, counted and undone like any other.
- While such an opening stands, and the shelf is bare with packs on order, its tile and its line
  under "On the way" say that the delivery may have come.
- A report of a bare shelf is refused if a delivery has come since the reporter's screen was drawn.
- An opening is refused if the reporter's screen showed a report that has since been undone, and a
  bare shelf if it showed such a delivery. They're asked to look again.
- Within ten minutes of an opening, by the server's clock, the page asks the next reporter whether
  theirs is another pack. An opening stops being recent once the shelf is found bare.
- The buyer may order more or fewer packs than are listed, up to 999 at a time, and may receive part
  of an order. Canceled packs go back on the list. If over 999 are on order, a press receives or
  cancels 999 of them.
- "Ordered all" orders every line or none, and its Undo takes back every line or none. It isn't
  offered if a line has over 999 packs.
- Any pack that arrives replaces an opened one, if one is waiting.
- A large order or a cut in spares can leave extra packs. If no pack is waiting, an extra one replaces
  an opened one at once.
- Raising a supply's spares lists the new packs to buy. Those don't count as opened.
- Once an opened pack is waiting, and for as long as anything is listed or on order, a cut shortens
  the list but not the count of waiting packs. Every further opened pack adds to that count, even if
  the shelf has extra ones.
- Extra packs replace waiting ones only at a delivery, even of part of an order, or once nothing is
  listed or on order. In the second case they count again if the spares are put back before the next
  report or delivery, so two changes of spares in a row act as the second alone.
- Saved steps keep their counts when a rule changes, and the next report goes on from the latest.
- The advice covers a supply's whole history, even a freak wait long ago, so it only goes down when a
  step is undone or a report is struck out. The buyer sees every wait, and may keep another number.
- An undo leaves no trace, and a buyer can undo a whole week, a step at a time. If a report is undone,
  a repeat that was refused because of it isn't brought back.
- A buyer's latest press is offered for undoing for ten seconds. Once it's confirmed, they can reload,
  close the tab or sign out with no question or warning. A press that's still unsent gets both.
- Every wait in a chart has a bar that's plain to see, so the shortest may be taller than its scale
  gives. A chart that's over 12 packs high has no seams between packs.
- Advice above 99 shows the true number with no button, and says that a supply keeps 99 at most.
- A supply is said to have too many spares only once a delivery has replaced an opened pack.
- If it would have too many, but a report that isn't struck found it bare while it kept at least the
  advised number, it's too early to say. It has no button, and following its advice is refused. Its
  words give the most that it kept at any such report, even if some of those hadn't yet been bought.
- No two supplies in the closet have the same name, whatever their capitals.
- A supply can be retired once nothing is on order. It keeps its history, and can be brought back.
- A buyer can load a sample, but only into an empty closet. Its supplies are retired like any others.
- Two people may have the same name, even "Admin". Tiles and histories show only names.
- "Turn away" disables only someone who is still waiting. If they've been let in, it says so and
  changes nothing.

### When a press is stopped
- An order, a delivery or a cancellation is stopped if someone else has saved any of the three for
  that supply since its line was first shown on that screen, or has changed the line's number. That's
  so even if the screen has caught up, the line went and came back, and the numbers look the same.
- A stopped press saves nothing and asks them to check. The next press there is taken, unless there's
  been another change. Each line has its own warning.
- "Ordered all" is stopped if any of its lines would be, or if someone else has changed which lines it
  has. Its warning counts for those lines too.
- A tile's Undo is for the presser's own latest report, or else the first that it offered on that
  screen. It's stopped if another has taken that one's place, and after a press it's for whichever is
  then shown. "Keep" is stopped if someone else has changed its advice.
- A button that someone else's change has just brought is only stopped by later changes.
- A screen's own saved presses don't stop its next one, and nor does a step that's been made and
  undone while it was showing. The same account on another screen counts as someone else.
- A screen's own press does stop the next on that supply if its answer hasn't come yet, or if someone
  else's step for the supply comes in the same answer.
- A reload, or a link to another screen, starts afresh.

### Corrections and strikes
- A correction says how many spares are behind the pack in use, from 0 to 999. It's saved even if
  that's the number shown. The list then has the spares kept, less that number and those on order.
- If packs are on order, the form says to first receive any that have come.
- After "Received", the orders screen says how many spares should now be there, and offers a
  correction. That's for the latest delivery received on that screen, and goes if it's undone.
- A correction is neither an opening nor a delivery. The count of waiting packs stays as it was, unless
  nothing is then listed or on order, which ends the wait for good.
- A wait that a cut ended can come back after a correction that lists packs. So keep 6, open 2, cut to
  4 and correct to 3: nothing is waiting, but go back to 6 and the 2 are waiting again.
- A correction's line gives the number that the buyer really saw, whatever has been struck out since.
- Any opening or "Found none" can be struck out, however old, once. No other step can. The page asks
  first, with the spares left, packs to order and advice, before and after.
- A strike replays every step after the earliest struck report by today's rules, and they all stand.
  So counts that an earlier release saved there can rise. Steps before it keep theirs.
- Each step's count of waiting packs is the larger of its count in that replay, and how many of the
  packs that the app counted as waiting then came from reports that aren't struck now. The history's
  counts, waits, advice, verdict and the question before a strike all go by these counts.
- The oldest packs are replaced first, so those waiting at a step were the latest reported. "Then" is
  just after that step: a report that was already struck had no packs, and a "Found none" had as many
  as the strikes until then gave it.
- At the latest strike and after it, the count is the replay's, since the extra packs are then known
  and get used up. So a strike can end a wait, though that isn't a delivery for the verdict. Nor is a
  delivery that replaced only a struck report's packs.
- A struck report stays in the history, crossed out, with who struck it and when. Its line has the
  count of the step before it. It isn't a tile's latest report, or a time found bare.
- Both are steps in the buyer's name, and are undone like any other. Both are refused for a retired
  supply, or if its history differs from when the form or question was opened, which then closes. A
  step that was made and undone meanwhile makes no difference.
- A report is refused from a screen that was drawn before a correction or strike that stands, or that
  showed one that has since been undone. Its sender is asked to look again.

### Searching the closet
- What's typed is split into words at spaces of any kind, such as no-break ones. A supply is found if
  each word is somewhere in its name, pack, place, supplier or note, in any order. Part of a word is
  enough, and capitals and accents don't matter. For staff, only the first three count.
- If a word is in none of a supply's name, pack and place, its tile also shows each other detail that
  has that word: "Bought from" and the supplier, and then the whole note.
- A search with no words shows every tile, with no supplier or note.
- The results follow changes as they're saved. A retired supply is never found.
