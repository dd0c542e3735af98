# Opened the Spare

A supply closet's reorder list that needs no counting. Staff press one button when they open a spare, and another when they find the shelf bare. Buyers see what to order from each supplier, and mark it ordered and received. The app replays every wait for a delivery, and shows which supplies need more spares and which have too many. NOTES.md has the rules.

"Find a supply" takes words in any order, and looks in each supply's name, pack and place. For buyers and admins it also looks in the supplier and the note, and a tile shows those if that's why it was found.

Press Received as soon as packs arrive. A delivery that's marked late makes the wait look longer, and so can raise the advice.

If someone else has changed a line while your screen was showing, your press on it is stopped once and you're asked to check, even if the numbers look the same. So two buyers don't both order one list, or both receive one delivery, without a warning. There's a limit: a change stops counting once you press another line, ten minutes or more after it was shown. So check the numbers on a list that's been open for a while.

Buyers and admins can put mistakes right, though nobody ever has to count:
- **Correct the shelf,** from its tile, its own screen or just after Received, by entering how many spares are really there. Missing packs are listed, but don't count as opened, since nobody knows when they went. So forgotten presses can leave the advice low. For that reason no cut is advised if the supply was ever found bare while it kept at least the advised number, unless that report is struck out. It goes under "Too early to say" instead. A shelf that only ran low holds back no cut.
- **Strike out** a report of something that never happened, in the supply's history. The shelf and list become what they'd be without it, and it stays there, crossed out. Its packs leave the waits, but other packs that were waiting still count towards the advice.

## Starting it
    ADMIN_EMAIL=you@example.com ADMIN_PASSWORD=a-long-password stet run --watch

Open http://127.0.0.1:8081 and sign in as that admin, who is also a buyer. Add your supplies, or press "Try a sample closet". Colleagues create their own accounts, and you let them in under People. `stet run` prints the mail that it would send. The server also starts with no settings, but nobody can be let in until it has an admin. Admins can demote or disable each other.

To check a change, run `stet prove --thorough` and `stet test --thorough --scripts`. They need Node 22.15 or later, Chromium and Python 3. Run `stet accept` if you change a saved type.

## What's proved, and what's only tested
The proofs are about what the server does with the calls that it gets. Apart from the two that are named below, they don't cover the page: what it shows, or what it sends. They trust Stet's store and sign-in, including that changes are made one at a time. They say nothing of a call that panics, as one would if a count overflowed 64 bits.

Below, "buyers" includes admins. A *step* is one line of a supply's history. A *view* is which of a supply's reports, deliveries, corrections and strikes a screen had been told of. A pack is *waiting* if it's been opened and not yet replaced, and NOTES.md says how those are counted.

**Proved for every change to the closet** (src/state.stet), and checked again at each save:
- Only buyers can add or change a supply, order or receive. Staff can only make and undo their own reports, and someone who hasn't been let in can't report.
- No step is saved in someone else's name.
- Each new step's shelf follows from the one before, by the rules of src/shelf.stet. A strike brings its own counts, which are covered below.
- No step is ever edited. Only the latest can be removed, within a week.

It's also proved that no change leaves a gap in a history, or a shelf that has forgotten an earlier report. A new release checks that of the data that it starts with.

**Proved for every shelf** (src/shelf.stet):
- An opening lists one pack. "Found none" lists every pack that the shelf was thought to have, with the one in use. Raising the spares lists the new ones, and canceling an order lists its packs again. In each case, extra packs are used up first.
- A report never shortens the list. Every pack that a shelf lacks is listed or on order, and after it's found bare those are enough to refill it.
- A bare shelf stays bare until a delivery, a correction or a strike, and can't be found bare again meanwhile.
- An order takes its packs off the list, and so does a cut in spares. Ordering, canceling and changing the spares don't change what's on the shelf.
- No more packs are received or canceled than are on order.
- A correction leaves the number of spares that was entered, and lists just the lacking packs that aren't on order.
- Neither a correction nor a strike changes what's on order or how many spares are kept. After either, a report from an earlier view is refused.
- Strikes apart, each step moves the count of waiting packs exactly as NOTES.md says. Once a pack is waiting, every further one that's opened adds to the count. The count only falls at a delivery, or when nothing is left listed or on order. Nothing but a report takes it above where the last report or delivery left it.
- Two changes of spares in a row act as the second alone.

**Proved for every history** (src/strikes.stet, src/waiting.stet and src/advice.stet):
- After a strike, the shelf is the one that a replay of the history gives, with the struck reports left out. Every order, delivery and change of spares still stands. The replay starts at the first struck report and goes by today's rules. This assumes that earlier releases added up orders and spares as today's does.
- Each step's count of waiting packs is the larger of two numbers: its count in that replay, and the count that was saved then, less any of those packs whose reports are struck now. The packs that were waiting are taken to be the latest reported. Before the first struck report, and at the latest step, that's just the saved count.
- A new step only changes earlier steps' counts if it's a strike. A correction doesn't change the advised number.

**Proved of the calls that the page makes.** A new kind of call would need claims of its own.
- **Reports** (src/closet.stet). A report is taken exactly when its supply is in the closet, its view is up to date, and the shelf isn't bare. A bare shelf also takes an opening while packs are on order. The report is then all that's added. For an opening, "up to date" means that the screen showed the latest report, and for "Found none", the latest delivery. Both also need the latest correction or strike. A step that has since been undone doesn't pass for the latest. A tile is proved to be made with an up-to-date view.
- **Orders** (src/orders.stet). The buyers' list has a line for each supply in the closet that has packs to order or on order, with the right number. The server takes an order, a delivery or a cancellation exactly when a buyer sends an up-to-date line, and doesn't receive or cancel too many. It saves the number that they gave.
- **"Ordered all",** when it's taken, orders each line that was sent, in full. It's only tested that it takes a good list, refuses one whose numbers have changed, and orders nothing more.
- **Corrections and strikes** (src/amendments.stet). Either is taken exactly when a buyer sends it, the supply is in the closet, and its latest step is the one that they saw. A strike also has to name a report that isn't struck yet. Each adds one step and changes nothing else. A correction saves the number given, and a strike saves the counts that the replay gives.
- **Only once** (src/only_once.stet). After a report is taken, the same report from the same view is refused. After a line is ordered, received or canceled, any press from a screen that still shows the old line is refused. Both hold whoever presses and whatever happens in between, unless the first press is undone. But screens catch up within seconds, and the server takes a press from one that has. Then it's up to the page to ask first about an opening, or to send the line as the buyer last knew it.
- **Advice** (src/advice.stet and src/story.stet). Every supply in the closet gets advice. The advised number is the highest count of waiting packs in its whole history, so it's never below the packs from unstruck reports that were counted as waiting at one time. The history has a line for each step, with that step's count. The question before a strike gives the advised number with and without the report.
- **Verdicts.** A supply needs more exactly when the advised number is more than it keeps. Otherwise it's too early to say until a delivery has lowered the count, and after that it has too many or is just right, as the numbers say. But it never has too many if a report that isn't struck found it bare while it kept at least the advised number. It's then too early to say, and the advice gives the most that it kept at such a report. Following advice sets the number that was sent, only if it's still the advice, and never cuts to a number that was found bare, or to fewer.
- **Undoing and retiring** (src/undo.stet and src/supplies.stet). An undo that's taken removes the steps that it names, and no others. That an Undo button names the right ones, such as every line of an "Ordered all", is only tested. A supply can't be retired while it's on order.
- **Who sees what.** Only buyers get the list to order, advice, histories, the table of supplies or the list of people. Suppliers and buying notes can be read by just one function, which refuses staff.
- **People** (src/people.stet). Only buyers can let in, turn away, invite or disable anyone, and only someone who is still waiting can be turned away. Only admins can choose someone's role, or invite them as anything but staff. Which role the person then has is only tested.

**Proved of the search** (src/closet.stet and site/src/supply_search.stet): every supply in the closet has a tile to look through, and no retired one does. The tiles that staff are sent have no supplier or note. Adding words to a search never makes another tile match. Splitting what's typed into words, which supplies match, and what their tiles then show are only tested.

**Proved of the page's warning** (site/src/trails.stet): if only other people have changed what a button is for, and each change is news, the button counts as out of date exactly when it no longer shows what the person last knew, even if it went and came back. The rest is only tested: what counts as news, keeping track of what was shown, telling a screen's own saves from others', the ten minutes, and that a press on such a button is then stopped.

**Only checked at each save:** that only buyers set someone else's name, that a strike has the right counts whichever call saves it, and that a supply, its supplier and note, and its history stay together.

**Only tested,** besides what's named above:
- Everything else on the page, including when it asks before a report, when it says that a delivery may have come, and that it can be left once a change is saved. The charts' bars are measured in Chromium, but no test reads their pixels.
- Accounts, including that visitors and newcomers see nothing, that someone who is turned away is disabled, and that only the list of people gives away email addresses.
- That each step has the time at which it was made, which the week for undoing goes by.
- That a fair undo, edit or retirement is taken, and that good advice can be followed.
- A tile's details and figures, and that its latest report isn't a struck one.
- A history's waits, the rest of its lines and the times found bare, and the dates and order of the lines to order.
- The spares left and packs to order in the question before a strike, and that a strike never shrinks a wait that began after its report's was over.

src/whole_closet.tests compares the server with a box of cards, through random reports, bulk orders, cancellations, changes of spares, corrections, strikes, undos, old screens and restarts. src/two_screens.tests compares the page with a model of which presses have to be stopped, on screens that stay showing. Other tests cover races, lost replies, crashes, devices with wrong clocks and a year of 100 supplies. The app only knows what people report, so none of this shows that a real shelf matches.

## Reading the code
Start with src/shelf.stet, which is how a shelf changes, and src/state.stet, which is what's saved. src/access.stet says who may see and do what, src/strikes.stet replays a history without its struck reports, src/waiting.stet says how many packs were waiting at each step, and src/replay.stet works out the advice. Most of the rest of src/ exports what the screens in site/src/ call. There, watching.stet says when a press is stopped.

The page uses Stet's look, data tables, dialogs, menus, tabs, toasts and combobox. Stet has no charts here, so the shelves and waits are drawn in CSS. The packs to order are a list and not a data table, since they come in short groups that each have their own buttons, in a fixed order. So are the three figures in the question before a strike. The notice after Received isn't a toast, since it has to last while the buyer counts, and the toast's one button is Undo. Only a history's Undo uses `calls.deciding_on`, since that forgets a line that goes and comes back, and takes a buyer's own press on another line for someone else's.

## Putting it online
Stet's pages are experimental, and `stet doc KNOWN.pages` lists their known bugs.

For a hosting service, run `stet release --verify --target x86_64-linux-gnu` and then `stet deploy docker`, which adds a Dockerfile and out/backup. Ship everything in out/, and give it these settings. `stet doc DEPLOY BACKUPS` has the rest.
- HOST=0.0.0.0 serves other machines, and PORT is 8080 by default. HOSTS lists the names that people call it by, separated by commas, such as notes.example.com or a router's nas.lan or nas.fritz.box. The server refuses any other, apart from an address or a local name such as localhost.
- STET_BEHIND_PROXY=https says that a proxy in front of it handles TLS. With no proxy, as on a local network, set it to `none`. Passwords and cookies then travel unencrypted.
- DATA is the folder that it saves in, which has to be on a disk that lasts. After the first start, set DATA_THERE=1, so that it won't start empty if that disk is missing. Back it up with `out/backup --from FOLDER --to NEW_FOLDER`, and never with cp.
- ADMIN_EMAIL and ADMIN_PASSWORD add an admin. Use an address that's yours, since its mail can reset the password. If no admin can sign in, a new address adds another.
- SMTP is the mail relay's HOST:PORT, and SMTP_LOGIN is user:password@HOST if it needs a login. MAIL_FROM is the sender's address, and SITE_URL is where a mail's links lead.
