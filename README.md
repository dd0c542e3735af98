# Opened the Spare

A supply closet's reorder list that needs no counting. Staff press one button when they open a spare, and another when they find the shelf bare. Buyers see what to order from each supplier, and mark it ordered and received. The app replays every wait for a delivery, and shows which supplies need more spares and which have too many. NOTES.md has the rules.

"Find a supply" takes words in any order, and looks in each supply's name, pack and place. For buyers and admins it also looks in the supplier and the note, and a tile shows those if that's why it was found.

Press Received as soon as packs arrive. A delivery that's marked late makes the wait look longer, and so can raise the advice.

Buyers and admins can put mistakes right, though nobody ever has to count:
- **Correct the shelf,** from its tile, its own screen or just after Received, by entering how many spares are really there. Missing packs are listed, but don't count as opened, since nobody knows when they went. So forgotten presses can leave the advice low.
- **Strike out** a report of something that never happened, in the supply's history. The shelf and list become what they'd be without it, and it stays there, crossed out. Its packs leave the waits, but other packs that were waiting still count towards the advice.

## Starting it
    ADMIN_EMAIL=you@example.com ADMIN_PASSWORD=a-long-password stet run --watch

Open http://127.0.0.1:8081 and sign in as that admin, who is also a buyer. Add your supplies, or press "Try a sample closet". Colleagues create their own accounts, and you let them in under People. `stet run` prints the mail that it would send. The server also starts with no settings, but nobody can be let in until it has an admin. Admins can demote or disable each other.

To check a change, run `stet prove --thorough` and `stet test --thorough --scripts`. They need Node 22.15 or later, Chromium and Python 3. Run `stet accept` if you change a saved type.

## What's proved, and what's only tested
The proofs trust Stet's store and sign-in, including that changes are made one at a time. They say nothing of a call that panics, as one would if a count overflowed 64 bits. They stop at the server's exports, so they don't cover the page, apart from one about its search.

**Proved for every mutation** (src/state.stet), and checked again at each save:
- Only a buyer or an admin can add or change a supply, order or receive. Staff can only make and undo their own reports, and someone who hasn't been let in can't report.
- No step in a history is saved in someone else's name.
- Each saved shelf is what src/shelf.stet makes of the one before, by an event that it allows. A strike's event carries the shelf's new counts, which are covered below. Steps that an earlier release saved keep the counts that it gave them.
- No step is ever edited. Only the latest can be removed, within a week.

It's also proved that no mutation leaves a gap in a history, or a shelf that has forgotten an earlier report. A new release checks that of the rows that it starts with. The proofs about exports rest on it.

**Proved for every shelf and event** (src/shelf.stet):
- An opening lists one pack, and a bare shelf lists every pack that it was shown to have, with the one in use, unless extra ones cover them. A report never shortens the list. Every pack that a shelf lacks is listed or on order, and after it's found bare those are enough to refill it.
- A bare shelf stays bare until a delivery, a correction or a strike, and can't be found bare again meanwhile.
- An order takes its packs off the list. A cancellation puts them back, and new spares are listed, apart from any that extra packs cover. Spares that are cut leave the list. None of these changes what's on the shelf.
- No more packs are received or canceled than are on order.
- A correction leaves the number of spares that was entered, and lists just the lacking packs that aren't on order. Neither a correction nor a strike changes what's on order or how many spares are kept, and a report from an earlier view is refused after either.
- Strikes apart, each event moves the count of packs opened and not yet replaced exactly as NOTES.md says, with or without extra packs. Of those events, only a delivery, or one that leaves nothing listed or on order, lowers that count. Once a pack is waiting, every further one that's opened adds to it. No report lowers the count, and none of the others takes it above where the last report or delivery left it. Two changes of spares in a row leave the shelf as the second alone would.

**Proved for every history** (src/strikes.stet, src/waiting.stet and src/advice.stet):
- A replay keeps the saved shelves up to the first struck report. From there it applies each step but the struck reports by today's rules, and every order, delivery and change of spares stands.
- If each new step passes the store's rules, the latest saved shelf, which tiles and the list show, is the one that the replay gives. That takes it that earlier releases added up orders and spares as today's does.
- Each step's count of waiting packs is the larger of the replay's, and the count that was saved then less the packs among those that came from reports that are struck now. The packs that were waiting are taken to be the latest reported. Up to the first struck report that's just the saved count, and so it is at the latest step.
- Only a strike changes the counts of earlier steps, and a correction doesn't change the advised number.

**Proved of the exports that the page calls:**
- **Reports** (src/closet.stet). A report on a supply in the closet is taken exactly when the view that was sent is up to date, and either the shelf isn't bare or it's an opening while packs are on order. That report is then all that's added to the closet. A tile that has just been drawn has an up-to-date view. An undo can bring a view's counts round again, so an opening also has to name the latest report, a bare shelf the latest delivery, and both the latest correction or strike.
- **Orders** (src/orders.stet). The buyers' list has a line for each supply in the closet that has packs to order or on order, with the right number. Ordering, receiving or canceling a line is taken exactly when a buyer sends it up to date, and doesn't receive or cancel too many. It saves the number that they gave. When "Ordered all" is taken, it orders each line in full. That it takes a good list is only tested.
- **Corrections and strikes** (src/amendments.stet). Either is taken exactly when a buyer or an admin sends it, for a supply in the closet, naming its latest step. A strike also has to name a report that isn't struck yet. Each adds one step and changes nothing else. A correction saves the number given, and a strike the counts that a replay without its report gives.
- **Only once** (src/only_once.stet). After a report is taken, the same report from the same view is refused. After a line is ordered, received or canceled, every button for that line is refused. Both hold whoever presses and whatever is done or undone in between, unless the first press is itself undone.
- **Advice** (src/advice.stet and src/story.stet). Every supply in the closet gets advice. On both screens, the advised number is the highest of those counts in that supply's whole history, so it's never below the packs from unstruck reports that were counted as waiting at one time. A supply's history has a line for each step, with that step's count. The question before a strike has the highest count with and without the report. The verdict is "too few" exactly when that's more than it keeps now. Otherwise it's "too early" until the count has fallen at a delivery, and then "too many" or "just right" as the numbers say. Following advice sets the number that was shown, and only if it's still the advice.
- An undo that's taken removes the step that was shown, or every step of an "Ordered all", and no other. A supply can't be retired while it's on order.
- Only buyers and admins get the list, advice, histories, supplies' details or the list of people, or can let in, turn away, invite or disable anyone. Only someone who is still waiting can be turned away. Only admins can set a role, or invite someone as anything but staff. A new export would need a claim of its own.

Suppliers and buying notes are private rows. Only one function can read them, and it's proved to refuse staff.

**Proved of the search** (src/closet.stet and site/src/supply_search.stet): every supply in the closet has a tile to look through, and no retired one does. The tiles that staff are sent have no supplier or note. A search that has all of another's words finds no tile that the other doesn't. Splitting what's typed into words, which supplies match, and what their tiles then show are only tested.

**Only checked at each save:** that nobody but a buyer or an admin sets someone else's name, that no other mutation saves a strike with wrong counts, and that a supply, its source and its history stay together.

**Only tested:** everything else on the page, including when it asks before a report, and when it says that a delivery may have come; that visitors and newcomers see nothing; that no other reply gives away an email address; accounts, including that someone who is let in becomes staff, and someone who is turned away is disabled; that each step has the time at which it was made, which the week for undoing goes by; that a fair undo, edit or retirement is taken, and that good advice can be followed; a history's waits, the rest of its lines and the times found bare; the spares left and packs to order in the question before a strike; that a strike never shrinks a wait that began after its report's was over; that a tile's latest report isn't a struck one; the details and figures on a tile; and the dates and order of lines. src/whole_closet.tests compares the server with a box of cards, through drawn reports, bulk orders, cancellations, changes of spares, corrections, strikes, undos, old screens and restarts. Other tests cover races, lost replies, crashes, devices with wrong clocks and a year of 100 supplies. The app only knows what people report, so none of this shows that a real shelf matches.

## Reading the code
Start with src/shelf.stet, which is how a shelf changes, and src/state.stet, which is what's saved. src/access.stet says who may see and do what, src/strikes.stet replays a history without its struck reports, src/waiting.stet says how many packs were waiting at each step, and src/replay.stet works out the advice. Most of the rest of src/ exports what the screens in site/src/ call.

The page uses Stet's look, data tables, dialogs, menus, tabs, toasts and combobox. Stet has no charts here, so the shelves and waits are drawn in CSS. The packs to order are a list and not a data table, since they come in short groups that each have their own buttons, in a fixed order. So are the three figures in the question before a strike. The notice after Received isn't a toast, since it has to last while the buyer counts, and the toast's one button is Undo.

## Putting it online
Stet's pages are experimental, and `stet doc KNOWN.pages` lists their known bugs.

For a hosting service, run `stet release --verify --target x86_64-linux-gnu` and then `stet deploy docker`, which adds a Dockerfile and out/backup. Ship everything in out/, and give it these settings. `stet doc DEPLOY BACKUPS` has the rest.
- HOST=0.0.0.0 serves other machines, and PORT is 8080 by default. HOSTS lists the names that people call it by, separated by commas, such as notes.example.com or a router's nas.lan or nas.fritz.box. The server refuses any other, apart from an address or a local name such as localhost.
- STET_BEHIND_PROXY=https says that a proxy in front of it handles TLS. With no proxy, as on a local network, set it to `none`. Passwords and cookies then travel unencrypted.
- DATA is the folder that it saves in, which has to be on a disk that lasts. After the first start, set DATA_THERE=1, so that it won't start empty if that disk is missing. Back it up with `out/backup --from FOLDER --to NEW_FOLDER`, and never with cp.
- ADMIN_EMAIL and ADMIN_PASSWORD add an admin. Use an address that's yours, since its mail can reset the password. If no admin can sign in, a new address adds another.
- SMTP is the mail relay's HOST:PORT, and SMTP_LOGIN is user:password@HOST if it needs a login. MAIL_FROM is the sender's address, and SITE_URL is where a mail's links lead.
