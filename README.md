# Opened the Spare

A supply closet's reorder list that needs no counting. Staff press one button when they open a spare, and another when they find the shelf bare. Buyers see what to order from each supplier, and mark it ordered and received. The app replays every wait for a delivery, and shows which supplies need more spares and which have too many. NOTES.md has the rules.

## Starting it
    ADMIN_EMAIL=you@example.com ADMIN_PASSWORD=a-long-password stet run --watch

Open http://127.0.0.1:8081 and sign in as that admin, who is also a buyer. Add your supplies, or press "Try a sample closet". Colleagues create their own accounts, and you let them in under People. `stet run` prints the mail that it would send. The server also starts with no settings, but nobody can be let in until it has an admin. Admins can demote or disable each other.

To check a change, run `stet prove --thorough` and `stet test --thorough --scripts`. They need Node 22.15 or later, Chromium and Python 3. Run `stet accept` if you change a saved type.

## What's proved, and what's only tested
**Proved for every mutation** (src/state.stet), and checked again at each save:
- Only a buyer or an admin can add or change a supply, order or receive. Staff can only make and undo their own reports, and someone who hasn't been let in can't report.
- No step in a history is saved in someone else's name.
- Each saved shelf is what src/shelf.stet makes of the one before, by an event that it allows.
- No step is ever edited. Only the latest can be removed, within a week.

**Proved for every shelf and history** (src/shelf.stet and src/replay.stet), unless a count overflows 64 bits:
- Unless the shelf is bare, an opening from an up-to-date view is taken, and lists one pack if no extra one covers it. A second from that view is refused, whatever events come between, unless the first is undone. The store also checks that no view has two openings.
- A report never shortens the list. Every pack that a shelf lacks is listed or on order, and after it's found bare those are enough to refill it.
- No more packs are received than are on order.
- The advised number is the highest count of packs opened and not yet replaced at any step. How each event moves that count is proved for a shelf with no extra packs, and only tested for one that has some.

Suppliers and buying notes are private rows. Only one function can read them, and it's proved to refuse staff.

**Only tested:** everything on the page; who may see anything else; accounts and letting people in; that two buyers can't order or receive the same packs; fetching a supply's history, splitting it into waits, and the verdict of too few or too many; and retiring. The tests include races, old screens, lost replies, crashes and a year of 100 supplies. The app only knows what people report, so none of this shows that a real shelf matches.

## Reading the code
Start with src/shelf.stet, which is how a shelf changes, and src/state.stet, which is what's saved. src/access.stet says who may see and do what, and src/replay.stet works out the advice. Most of the rest of src/ exports what the screens in site/src/ call.

The page uses Stet's look, data tables, dialogs, menus, tabs, toasts and combobox. Stet has no charts here, so the shelves and waits are drawn in CSS. The packs to order are a list and not a data table, since they come in short groups that each have their own buttons, in a fixed order.

## Putting it online
Stet's pages are experimental, and `stet doc KNOWN.pages` lists their known bugs.

For a hosting service, run `stet release --verify --target x86_64-linux-gnu` and then `stet deploy docker`, which adds a Dockerfile and out/backup. Ship everything in out/, and give it these settings. `stet doc DEPLOY BACKUPS` has the rest.
- HOST=0.0.0.0 serves other machines, and PORT is 8080 by default. HOSTS lists the names that people call it by, separated by commas, such as notes.example.com or a router's nas.lan or nas.fritz.box. The server refuses any other, apart from an address or a local name such as localhost.
- STET_BEHIND_PROXY=https says that a proxy in front of it handles TLS. With no proxy, as on a local network, set it to `none`. Passwords and cookies then travel unencrypted.
- DATA is the folder that it saves in, which has to be on a disk that lasts. After the first start, set DATA_THERE=1, so that it won't start empty if that disk is missing. Back it up with `out/backup --from FOLDER --to NEW_FOLDER`, and never with cp.
- ADMIN_EMAIL and ADMIN_PASSWORD add an admin. Use an address that's yours, since its mail can reset the password. If no admin can sign in, a new address adds another.
- SMTP is the mail relay's HOST:PORT, and SMTP_LOGIN is user:password@HOST if it needs a login. MAIL_FROM is the sender's address, and SITE_URL is where a mail's links lead.
