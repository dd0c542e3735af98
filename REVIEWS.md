# Reviews

The four bugs below have been fixed. The owner has settled the other points: the second review's first has a new rule in NOTES.md, and the rest stay as built.

## 2027-01-08, a second review, at 7fb5b38

Three more bugs were found, all on the page, and each was seen in Chromium against the built server. The first saves a wrong answer with no warning. The earlier review's bug, below, is still there. Bea and Cy are buyers, and Ann is staff.

### Bug 1: two buyers both receive one delivery, and an order that hasn't come is marked received
**Input.** Tape keeps 2 spares. Ann opens one, Bea orders it, and Ann opens another, so 1 is on the way and 1 is listed. Bea and Cy both have Orders showing, and the pack arrives. Cy presses its "Received", and a few seconds later "Ordered" for the listed one, twice because of the earlier bug. Then Bea presses "Received" for the pack that arrived.

**Right answer.** Bea is stopped and asked to check, and Tape has 1 spare left and 1 on the way. NOTES.md says that two buyers who see the same list don't both receive the same delivery, and that such a press is refused "even if the numbers look the same again". README.md says that once a screen has caught up, the page's warning keeps a delivery from being counted twice.

**What it did.** There was no warning. Bea's line said "1 × Tape" before Cy's presses and after them, with only its badge and date changed, and her press saved a second "Received 1". Tape then had 2 spares left, with nothing listed or on the way, though only one pack had come. So the shelf shows a spare that isn't there, and nobody will notice if Cy's order never comes. The sample's Printer paper does the same: Cy receives 3 and orders 1, and Bea's press receives that 1.

Two other presses are taken in the same way, with no warning:
- **A cancellation.** In the sample, Cy cancels the 3 Coffee beans and orders them again. Bea's "The order was canceled" then cancels the new order, and lists 3 packs that are really on their way.
- **A tile's Undo.** Bea reports Staples, Cy orders that pack, and Ann reports another. Bea's Undo then removes Ann's real report, with no question and no trace.

She is rightly stopped if her tab was hidden during Cy's presses, if Cy received only part of the order, or if Ann's report came straight after hers.

### Bug 2: the page says that a saved change may not have been saved
**Input.** In the sample, press "Received" for Coffee beans, and see "Received 3 packs of Coffee beans". Three seconds later, reload the page, or close the tab and open the app again.

**Right answer.** The page reloads or closes with no warning, since it has just said that the delivery is saved.

**What it did.** The browser asked whether to leave the site. The next page said "Your last change may not have been saved before you left. Please check.", and that stayed, even through another reload. The delivery had been saved. This happens in the ten seconds for which Undo is offered, and was also seen after "Ordered", "Keep 5", a correction and a strike. So a buyer who makes their last press and closes the tab is told, on their next visit, to doubt it. Signing out in those seconds is also held up, by "Please keep this page open while your changes are sent". A report, or a reload after 12 seconds, gives no warning.

### Bug 3: a buyer's Undo of their own report is refused
**Input.** Bea has the sample closet showing, where Ballpoint pens has a report that can be undone. Ann opens a spare of it. Bea then presses its "Opened a spare", confirms that it's another pack, and presses the Undo beside "You opened a spare".

**Right answer.** Her report is undone. It's the latest step, her screen shows it, and nothing has happened since.

**What it did.** It said "That wasn't saved, because this has changed since you opened it", and the pack stayed listed until a second press. In a scene it was the same with 20 minutes between the others' reports and hers. It's like the earlier review's bug, but on the closet screen and after someone else's change.

### For the owner to decide
Each of these was seen, and none breaks a written rule.
1. **A shelf that ran bare can be told to keep fewer spares.** Keep 3, correct to 0 for forgotten presses, find none, and replace those 4. The supply's screen says "Times found bare: 1" beside "has never needed more than 1", and offers "Keep 1". This is a worse case of the earlier review's fourth point.
2. **An opening that a correction has just counted is listed again, with no question.** Keep 3. Ann opens one, Bea corrects the shelf to 2, and Ann presses a few seconds later. The tile has 1 spare left and 2 to order. The page asks after a recent opening or delivery, but not after a correction.
3. **Places aren't sorted as tiles are.** "Bin 9" comes before "Bin 10", but "Floor 10" comes before "Floor 2", and "Étage" after "Zone".

### What else was tried, with nothing found
- **In Chromium:** double clicks, double taps and Enter twice, as the next line slides under the pointer; the suggestions for a place or supplier, by mouse and keys; two buyers editing one supply; nine tabs at once; signing out in another tab; a session that ends while a question is open; and 200 random steps from each of five screens.
- **Search:** Korean, half-width Japanese, Turkish, ß, ligatures and emoji.
- **In scenes:** an Undo that's lost or sent offline while another line is pressed; one line and then "Ordered all"; following advice after an edit or an undo; and the history and waits in another time zone.
- **People:** two admins demoting each other at once, 40 times; a disabled person's cookie and reset link; a withdrawn invitation's link; inviting or withdrawing a member; and restarts with ADMIN_EMAIL naming a disabled admin, a buyer or someone new.
- **Size and crashes:** with 1,000 supplies, the closet, orders, advice and supplies were each drawn within 2.5 seconds. The server was killed during a run of reports, and all 581 that it had answered were there afterwards.

## 2027-01-08, at 486c2d9

One bug was found. It loses nothing that's been saved, and the page does say that the press failed.

### Bug: the Orders screen refuses a buyer's good press, because of their own last one
**Input.** Load the sample closet and open Orders, with nobody else using the app. Printer paper has 1 to order and 3 on the way. Press its "Received", and then its "Ordered".

**Right answer.** The 1 pack is ordered. The screen is up to date, and the line says "1 ×" throughout. NOTES.md refuses an order only for an order, delivery or cancellation that was saved since the screen was drawn.

**What it did.** It said "That wasn't saved, because this has changed since you opened it. Please check it and try again", and the pack stayed on the list. A second press was taken. It's the same if the buyer waits 15 minutes between the two buttons. This is an ordinary round for any supply that was opened while a delivery was on its way, and a buyer who doesn't press again leaves a real order listed, to be bought twice.

These are refused in the same way, for a supply that's in both columns:
- "Ordered", and then "Received".
- "Received", its Undo, and then "Ordered". NOTES.md rules this out in so many words: "One that has been undone doesn't count, so the press is then taken."
- "Ordered", after another buyer has received that supply and undone it, while this screen was open. The same rule covers that.
- "The order was canceled", or "Received" and a correction, and then "Ordered". Here the line's number does change, but by the buyer's own press.

The main case and the first two of these were seen in Chromium against the built server, and all of them in scenes. With "Ordered all" in place of "Ordered", both presses were taken, in either order.

### For the owner to decide
Each of these was seen, and none breaks a written rule. Paper keeps 3 spares in each.
1. **A line that grew while the buyer was at the shop can be ordered with no warning.** Orders shows 1 Paper and 1 Tea, and then someone opens another Paper. A quarter of an hour later the buyer presses "Ordered" for Tea and then for Paper. That saves 2 Paper, which the line now shows, though they bought 1. If they press Paper's first, they're stopped and asked to check.
2. **Correcting a bare shelf to 0 takes a needed pack off the list.** Find none, so that 4 are listed, and enter the true count of 0. The tile says "On the last pack" and 3 are listed. The form doesn't warn that it assumes a pack in use.
3. **The page can't cancel one of two orders.** Order 2, and later 1. "The order was canceled" puts all 3 back on the list, without asking how many.
4. **"Have too many" can be said of a shelf that ran down.** Open 1 and replace it, correct to 0 for forgotten presses, and replace those 3. The advice is to keep 1. It's the same after opening 1, receiving 12 and opening 11. Both follow your rules, but the advice gives no hint of either.
5. **An undo can lose a real opening.** Ann presses, Bo's press from the same view is refused as a repeat, and Ann's is undone. Nothing is listed, and Bo isn't told.
6. **Staff can't find a supply by its supplier or note,** though the ticket on searching makes no exception for them. This is the open question in NOTES.md.
7. **A "Let in" that comes just after another buyer's "Turn away" gives no error,** but leaves the person disabled, as staff. The opposite order is refused with a message.

### What else was tried, with nothing found
- **The page, in scenes:** two buyers entering the same part delivery; double presses; a report over a late, lost or dead connection, with the search changed meanwhile; the ten-minute questions on a screen that's been open for hours; undoing twice; an edit or an undo while someone else changes the supply; numbers that are out of range or not whole; a restart between ordering and receiving; and pictures of the closet, orders, advice and a supply's phone screen.
- **Search:** each character up to U+30FF, against what the old search found; quotes, dashes and accents; and `&`, `%`, `+` and `#` through a reload. The generated tests of its proved rule pass too.
- **People:** a visitor's calls; a buyer inviting again, withdrawing or disabling an invited admin; and joining with an address that's already invited.
- **The built server:** "Ordered all" and its undo for 1,000 supplies, in under 20 ms each; ten years of one supply with 300 strikes, read in 5 ms and the same after a restart; made-up step numbers; and a sample closet saved by 6a48e37, which opened with the same figures. In 3,000 random moves on that closet, nothing panicked, and all 427 strikes did what their question said.
