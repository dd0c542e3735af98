# Notes

## Rules that must always hold

### Who may see and do what
- A visitor, or someone who has joined and is waiting to be let in, sees nothing of the closet and
  changes nothing in it.
- Staff see each shelf and its latest report, make reports, and undo their own.
- Only buyers and admins add or change supplies, order, receive, correct a shelf, strike out a report,
  and undo what others did. Only they see suppliers, buying notes, histories, advice and people's
  email addresses, and nothing that staff find by searching depends on those.
- Buyers let in, invite and disable staff. Only admins give other roles.
- Nobody can do anything in someone else's name.

### The closet
- When two people report the same opening from the same view of the shelf, only one replacement is
  listed. That goes for a bare shelf too, which is found bare at most once between deliveries or
  corrections, not counting struck reports.
- A report never takes a pack off the buyer's list, and every pack that a shelf is short of is either
  on the list or on order.
- Two buyers who see the same list don't both order it, or both receive the same delivery, without a
  warning. That's within the limit of ten minutes that README.md gives.
- No more packs are received than are on order.
- The advised number of spares equals the most packs ever opened and not yet replaced at one time,
  which is the highest count of waiting packs in the supply's history. It's never below the most
  packs, from reports that aren't struck, that were ever counted as waiting at one time.
- A buyer is never offered a cut to a number of spares that the supply was found bare with, or to
  fewer, unless that report is struck.
- While anything is listed or on order, a cut in spares hides no waiting pack until the next delivery
  of any size.
- With a report struck out, the shelf and list are exactly those of the same history without it.
- A correction leaves the shelf at the number entered, and doesn't change the advised number.
- Neither a correction nor a strike changes what's on order or how many spares are kept, or erases who
  did what and when.
- A supply's history is never rewritten. Only its latest step can be undone, and only for a week.
- A search finds every supply whose name, followed by a space and its place, has all that was typed.
  Adding a word never brings in another supply.

## Other rules that a user would notice

### Supplies and people
- A supply keeps 1 to 99 spares, and its shelf is taken to be full when it's added. No two in the
  closet have the same name, whatever their capitals.
- A supply can be retired once nothing is on order. It keeps its history, and can be brought back.
  Meanwhile it's never found by a search, and can't be corrected or have a report struck out.
- A buyer can load a sample, but only into an empty closet.
- Two people may have the same name, even "Admin". Tiles and histories show only names.
- "Turn away" disables only someone who is still waiting. If they've been let in, it says so and
  changes nothing.

### Reports
- An opening is believed even if the app knows of no spare there. Its replacement is listed, and isn't
  counted as an extra pack.
- "Found none" counts as the opening of every pack that was thought to be there, and always of the one
  in use. So a bare shelf with two spares is three packs to replace.
- Within ten minutes of an opening, the page asks the next reporter whether theirs is another pack,
  unless the shelf has been found bare since. "Found none" asks first if the tile shows a spare, or
  within ten minutes of a delivery, and gives the spares that should be there and any such delivery.
  Both go by the server's clock. Declining saves nothing.
- A shelf stays bare until a delivery is received, whose first pack goes straight into use, or until
  it's corrected or its "Found none" is struck out.
- A bare shelf takes no report, except an opening while packs are on order. The page always asks about
  that, in one question, which says that the delivery's first pack is already counted and names any
  recent opening. While the opening stands, and the shelf is bare with packs on order, its tile and
  its line under "On the way" say that the delivery may have come.

### Orders and undoing
- The buyer may order more or fewer packs than are listed, and may receive part of an order. Canceled
  packs go back on the list. One press orders, receives or cancels 999 packs at most.
- "Ordered all" orders every line or none, and its Undo takes back every line or none. It isn't
  offered if a line has over 999 packs.
- An undo leaves no trace, and a buyer can undo a whole week, a step at a time. If a report is undone,
  a repeat that was refused because of it isn't brought back.
- A buyer's latest press is offered for undoing for ten seconds. Once it's confirmed, they can reload,
  close the tab or sign out with no question or warning. A press that's still unsent gets both.

### Counting the packs that are waiting
- Any pack that arrives replaces an opened one, if one is waiting, and the oldest first.
- Raising a supply's spares lists the new packs to buy. Those don't count as opened.
- A large order or a cut in spares can leave extra packs. If no pack is waiting, an extra one replaces
  an opened one at once. Otherwise every opened pack adds to the count, and a cut only shortens the
  list. Extra packs then replace waiting ones at a delivery, even of part of an order, or once nothing
  is listed or on order.
- Packs that stop waiting in that last way count again if the spares are put back before the next
  report or delivery, so two changes of spares in a row act as the second alone.
- A correction is neither an opening nor a delivery. If it leaves nothing listed or on order, it ends
  the wait for good, and otherwise it changes no count. So keep 6, open 2, cut to 4 and correct to 3:
  nothing is waiting, but go back to 6 and the 2 are waiting again.
- Saved steps keep their counts when a rule changes, and the next report goes on from the latest. But
  a strike replays every step after the earliest struck report by today's rules. Those steps all
  stand, and their counts can rise.
- After a strike, each step's count is the larger of its count in that replay, and how many of the
  packs that the app counted as waiting then came from reports that aren't struck now. "Then" is just
  after that step: a report that was already struck had no packs, and a "Found none" had as many as
  the strikes until then gave it. The history, waits, advice and question before a strike all go by
  these counts.
- At the latest strike and after it, the count is the replay's, since the extra packs are then known
  and get used up. So a strike can end a wait.

### Advice
- The advice covers a supply's whole history, even a freak wait long ago, so it only goes down when a
  step is undone or a report is struck out. The buyer sees every wait, and may keep another number.
- A supply that doesn't need more is "Too early to say" until a delivery has replaced an opened pack.
  A strike that ends a wait isn't one, and nor is a delivery that replaced only a struck report's packs.
- It's also "Too early to say" if a bare shelf holds back a cut. Its words then give the most spares
  that it kept at any "Found none" that isn't struck, even if some of those hadn't yet been bought.
- Such advice has no button, and following it is refused. So is advice above 99, which shows the true
  number and says that a supply keeps 99 at most.
- A chart has the latest twelve waits. Each has a bar that's plain to see, so the shortest may be
  taller than its scale gives. A chart that's over 12 packs high has no seams between packs.

### Corrections and strikes
- A correction says how many spares are behind the pack in use, from 0 to 999. It's saved even if
  that's the number shown. The list then has the spares kept, less that number and those on order.
  If packs are on order, the form says to first receive any that have come.
- After "Received", Orders says how many spares should now be there, and offers a correction. That's
  for the latest delivery received on that screen, and goes if it's undone.
- A correction's line gives the number that the buyer really saw, whatever has been struck out since.
- Any opening or "Found none" can be struck out, however old, once. No other step can. The page asks
  first, with the spares left, packs to order and advice, before and after.
- A struck report's line says who struck it and when, and has the count of the step before it. It
  isn't a tile's latest report, or a time found bare.
- Corrections and strikes are steps in the buyer's name, and are undone like any other.

### Old screens
- A report goes with the tile as it was at the first tap, and a correction or a strike with the history
  as it was when its form or question opened. Each is refused if that missed a step that it has to
  have seen, or showed one that has since been undone. A step that was made and undone meanwhile makes
  no difference. The sender is asked to look again, or told who has already reported it, and a form or
  question closes.

  | This | Has to have seen |
  |-|-|
  | An opening | every report, correction and strike, but no order or delivery |
  | "Found none" | every delivery, correction and strike |
  | A correction or a strike | every step |

### When a press is stopped
- A press is stopped if someone else has changed what it's for since that was first shown on the
  screen. That's so even if the screen has caught up, the button went and came back, and the numbers
  look the same. A reload, or a link to another screen, starts afresh.

  | This | Is stopped if someone else has |
  |-|-|
  | An order, a delivery or a cancellation | saved any of the three for that supply, or changed the line's number |
  | "Ordered all" | done that to any of its lines, or changed which lines it has |
  | "Keep" | changed its advice |

- A tile's Undo is for the presser's own latest report, or else the first that it offered on that
  screen. It's stopped if another has taken that one's place, and after a press it's for whichever is
  then shown.
- A stopped press saves nothing and asks them to check. The next press there is taken, unless there's
  been another change. Each line has its own warning, and that of "Ordered all" counts for its lines.
- A step that's been made and undone while the screen was showing stops nothing. Undoing a step from
  before the screen opened stops the press once, if that changes the line's number or the report that
  Undo would remove.
- A button that someone else's change has just brought is only stopped by later changes.
- A screen's own saved press doesn't stop its next one on that supply, unless its answer hasn't come
  yet, or someone else's step for the supply comes in the same answer. The same account on another
  screen counts as someone else.
- After an edit on a supply's own screen, a change of spares that's then its latest step counts as that
  screen's own, even if someone else made it.

### Searching the closet
- What's typed is split into words at spaces of any kind, such as no-break ones. A supply is found if
  each word is somewhere in the details that are searched. Part of a word is enough, and capitals and
  accents don't matter. The results follow changes as they're saved.
- If a word is in none of a supply's name, pack and place, its tile also shows each other detail that
  has that word: "Bought from" and the supplier, and then the whole note. A search with no words shows
  every tile, with neither.
