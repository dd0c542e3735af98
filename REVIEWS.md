# Reviews

## 2027-01-08, at 486c2d9

One bug was found. It loses nothing that's been saved, and the page does say that the press failed.

### Bug: the Orders screen refuses a buyer's good press, because of their own last one
**Input.** Load the sample closet and open Orders, with nobody else using the app. Printer paper has 1 to order and 3 on the way. Press its "Received", and then its "Ordered".

**Right answer.** The 1 pack is ordered. The screen is up to date, and the line says "1 ×" throughout. NOTES.md refuses an order only for an order, delivery or cancellation that was saved since the screen was drawn.

**What it did.** It said "That wasn't saved, because this has changed since you opened it. Please check it and try again", and the pack stayed on the list. A second press was taken. It's the same if the buyer waits 15 minutes between the two buttons. This is an ordinary round for any supply that was opened while a delivery was on its way, and a buyer who doesn't press again leaves a real order listed, to be bought twice.

These are refused in the same way, for a supply that's in both columns:
- "Ordered", and then "Received".
- "Received", its Undo, and then "Ordered". NOTES.md rules this out in so many words: "One that has been undone doesn't count, so the press is then taken."
- "Ordered", after another buyer has received that supply and undone it, while this screen was open. The same rule covers that.
- "The order was canceled", or "Received" and a correction, and then "Ordered". Here the line's number does change, but by the buyer's own press.

The main case and the first two of these were seen in Chromium against the built server, and all of them in scenes. With "Ordered all" in place of "Ordered", both presses were taken, in either order.

### For the owner to decide
Each of these was seen, and none breaks a written rule. Paper keeps 3 spares in each.
1. **A line that grew while the buyer was at the shop can be ordered with no warning.** Orders shows 1 Paper and 1 Tea, and then someone opens another Paper. A quarter of an hour later the buyer presses "Ordered" for Tea and then for Paper. That saves 2 Paper, which the line now shows, though they bought 1. If they press Paper's first, they're stopped and asked to check.
2. **Correcting a bare shelf to 0 takes a needed pack off the list.** Find none, so that 4 are listed, and enter the true count of 0. The tile says "On the last pack" and 3 are listed. The form doesn't warn that it assumes a pack in use.
3. **The page can't cancel one of two orders.** Order 2, and later 1. "The order was canceled" puts all 3 back on the list, without asking how many.
4. **"Have too many" can be said of a shelf that ran down.** Open 1 and replace it, correct to 0 for forgotten presses, and replace those 3. The advice is to keep 1. It's the same after opening 1, receiving 12 and opening 11. Both follow your rules, but the advice gives no hint of either.
5. **An undo can lose a real opening.** Ann presses, Bo's press from the same view is refused as a repeat, and Ann's is undone. Nothing is listed, and Bo isn't told.
6. **Staff can't find a supply by its supplier or note,** though the ticket on searching makes no exception for them. This is the open question in NOTES.md.
7. **A "Let in" that comes just after another buyer's "Turn away" gives no error,** but leaves the person disabled, as staff. The opposite order is refused with a message.

### What else was tried, with nothing found
- **The page, in scenes:** two buyers entering the same part delivery; double presses; a report over a late, lost or dead connection, with the search changed meanwhile; the ten-minute questions on a screen that's been open for hours; undoing twice; an edit or an undo while someone else changes the supply; numbers that are out of range or not whole; a restart between ordering and receiving; and pictures of the closet, orders, advice and a supply's phone screen.
- **Search:** each character up to U+30FF, against what the old search found; quotes, dashes and accents; and `&`, `%`, `+` and `#` through a reload. The generated tests of its proved rule pass too.
- **People:** a visitor's calls; a buyer inviting again, withdrawing or disabling an invited admin; and joining with an address that's already invited.
- **The built server:** "Ordered all" and its undo for 1,000 supplies, in under 20 ms each; ten years of one supply with 300 strikes, read in 5 ms and the same after a restart; made-up step numbers; and a sample closet saved by 6a48e37, which opened with the same figures. In 3,000 random moves on that closet, nothing panicked, and all 427 strikes did what their question said.
