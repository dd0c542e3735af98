# Opened the Spare

This is a reorder list for an office's supply closet, and nobody has to count anything. Each supply has one pack in use and a few spares behind it. Staff press one button when they open a spare, and another when they find the shelf bare. Buyers see what to order from each supplier, and mark it ordered and received. The app then advises how many spares to keep, which is the most packs that were ever opened and not yet replaced at one time.

## Try it
Start the server from this folder, with an admin of your choosing:

    ADMIN_EMAIL=you@example.com ADMIN_PASSWORD=a-long-password stet run --watch

1. Open http://127.0.0.1:8081, and sign in with that address and password. An admin can do all that staff and buyers can.
2. Go to **Supplies**, and press **Add a supply**. Name it Tape, enter 2 under "Spares to keep", and press **Add to the closet**.
3. Go to **Closet**, and press **Opened a spare**. The tile says "1 spare left" and "1 to order".
4. Go to **Orders**, which lists "1 × Tape", and press **Ordered**. The line moves to "On the way".
5. Press **Received**. The page says "Tape: 2 spares should be there now, behind the pack in use."
6. Go to **Advice**. It says "Keeps 2 spares, but has never needed more than 1.", and offers **Keep 1**.

The closet is saved in the folder data/. While it's empty, "Try a sample closet" fills it with nine supplies and four months of history.

Colleagues create their own accounts, and you let them in under **People**. `stet run` prints the mail that it would send them. The server also starts with no settings, but nobody can be let in until it has an admin. Admins can demote or disable each other.

## Everyday use, and its limits
**Finding a supply.** The search takes words in any order, and looks in each supply's name, pack and place. For buyers and admins, it also looks in the supplier and the note.

**Deliveries.** Press Received as soon as packs arrive. A delivery that's marked late makes the wait look longer, and so can raise the advice.

**Two buyers at once.** If someone else has changed a line while your screen was showing, your press on it is stopped once and you're asked to check. A change stops counting once you press another line, ten minutes or more after it was shown. So check the numbers on a list that's been open for a while.

**Forgotten presses.** A buyer can press "Correct the shelf" on a tile, on a supply's own screen or just after Received, and enter how many spares are really there. Missing packs are listed, but they don't count as opened, since nobody knows when they went. That can leave the advice low, so no cut is advised to a number of spares that the supply was found bare with, or to fewer. A shelf that only ran low holds back no cut.

**Mistaken reports.** A buyer can strike out a report in the supply's history, where it stays, crossed out. The shelf and list become what they'd be without it. Its packs leave the waits, but other packs that were waiting still count towards the advice.

NOTES.md has the other rules.

## What's proved, and what's only tested
The app only knows what people report, so nothing here shows that a real shelf matches. The proofs are about what the server does with the calls that it gets, apart from the last two below. They trust Stet's store and sign-in, and say nothing of a call that panics, as one would if a count overflowed 64 bits. "Buyers" includes admins.

**These are proved:**
- **An opening is listed once.** A report from an up-to-date screen is taken if the shelf allows it. The same report from the same view of the shelf is then refused, unless the first is undone.
- **No pack goes missing from the list.** Every pack that a shelf lacks is listed or on order, and a report never shortens the list. Orders, deliveries, cancellations and changes of spares each move the right number of packs, and no more are received than are on order.
- **An order or a delivery is saved once.** A buyer's press on an up-to-date line is taken, for the number that they gave. Any other press from a screen that still shows the old line is then refused, unless the first is undone. When "Ordered all" is taken, it orders each line in full.
- **The advice follows from the whole history.** Its number is the highest count of packs waiting to be replaced, counted as NOTES.md says, and its verdict fits that number. It never offers a cut to a number that the supply was found bare with, or to fewer, unless that report is struck out. "Keep" saves the number that the buyer saw, and only if that's still the advice.
- **Mistakes are put right exactly.** A correction leaves the number that was entered, and doesn't change the advised number. A strike leaves the shelf that the history gives without that report, assuming that earlier releases added up orders and spares as this one does. Neither changes what's on order or how many spares are kept.
- **History is never rewritten.** Only a supply's latest step can be undone, and only for a week. An undo removes just the steps that it names, and no step is saved in someone else's name.
- **Each role keeps to its own work.** Staff can only make and undo their own reports. Only buyers change supplies, let people in, or get the list to order, advice, histories, suppliers, notes and the list of people. Only admins choose roles. A supply can't be retired while it's on order.
- **Adding a word to a search never brings in another supply.** Splitting what's typed into words, and which supplies match, are only tested.
- **The page notices other people's changes.** If only others have changed what a button is for, and each change is one that matters, it counts as out of date exactly when it no longer shows what you last knew. Which changes matter, telling yours from theirs, the ten minutes and then stopping the press are only tested. That's what protects a screen that has caught up, since the server takes its press.

**These are checked at each save, but not proved:** only buyers set someone else's name, a strike has the right counts whichever call saves it, and a supply stays together with its supplier and its history.

**Everything else is only tested.** That includes:
- What the page shows and sends, such as its questions before a report, and which steps an Undo button names. The charts' bars are measured in Chromium, but no test reads their pixels.
- Accounts, including that visitors and newcomers see nothing, that email addresses stay private, and which role a person ends up with.
- That a fair undo, edit, retirement, "Keep" or "Ordered all" is taken, and that "Ordered all" refuses changed numbers and orders nothing more.
- The times of steps, a tile's figures, a history's waits and words, the dates and order of the lines to order, and the spares and packs in the question before a strike.

The tests compare the server and the page with simple models, through random presses. They also cover races, lost replies, crashes, wrong clocks and a year of 100 supplies.

## Working on it
To check a change, run `stet prove --thorough` and `stet test --thorough --scripts`. They need Node 22.15 or later, Chromium and Python 3. Run `stet accept` if you change a saved type.

Start with src/shelf.stet, which says how a shelf changes, and src/state.stet, which says what's saved. The advice is worked out in src/replay.stet, and the screens are in site/src/. AGENTS.md says what to keep in mind.

The page uses Stet's look, data tables, dialogs, menus, tabs, toasts and combobox. Stet has no charts here, so the shelves and waits are drawn in CSS. The packs to order and the question before a strike aren't data tables, since they're short lists in a fixed order. The notice after Received isn't a toast, since it has to last while the buyer counts. Only a history's Undo uses `calls.deciding_on`, and site/src/stopping.stet says why.

## Putting it online
Stet's pages are experimental, and `stet doc KNOWN.pages` lists their known bugs.

For a hosting service, run `stet release --verify --target x86_64-linux-gnu` and then `stet deploy docker`, which adds a Dockerfile and out/backup. Ship everything in out/, and give it these settings. `stet doc DEPLOY BACKUPS` has the rest.
- HOST=0.0.0.0 serves other machines, and PORT is 8080 by default. HOSTS lists the names that people call it by, separated by commas, such as notes.example.com or a router's nas.lan or nas.fritz.box. The server refuses any other, apart from an address or a local name such as localhost.
- STET_BEHIND_PROXY=https says that a proxy in front of it handles TLS. With no proxy, as on a local network, set it to `none`. Passwords and cookies then travel unencrypted.
- DATA is the folder that it saves in, which has to be on a disk that lasts. After the first start, set DATA_THERE=1, so that it won't start empty if that disk is missing. Back it up with `out/backup --from FOLDER --to NEW_FOLDER`, and never with cp.
- ADMIN_EMAIL and ADMIN_PASSWORD add an admin. Use an address that's yours, since its mail can reset the password. If no admin can sign in, a new address adds another.
- SMTP is the mail relay's HOST:PORT, and SMTP_LOGIN is user:password@HOST if it needs a login. MAIL_FROM is the sender's address, and SITE_URL is where a mail's links lead.
