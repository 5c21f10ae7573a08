# Reviews

## January 9, 2027, at c5a294f

**What I tried.** On the built server: 960 random sheets with parts, ticked items, reopening and rulings, whose amounts and ages all matched a model written from NOTES.md; odd pasted rows, and the download of them; a stranger, an auditor and a visitor; 30 overlapping clearings at once; a kill and a restart; and offices of up to 280 accounts. In scenes: odd amounts in the forms, lost, late and repeated requests, and dialogs left open while the sheet changed. In Chromium: ticking 6,000 items, and tabbing and scrolling through 200 at desktop and phone widths. I found no wrong amount or age, no lost data and no leak.

### Bugs

**1. The first screen stops loading in a large office, with ordinary texts.**
- **Input.** Set up 61 accounts from November 2025. On each of their 13 sheets to November 2026, tick and clear all the carried items as "Cleared on the bank statement for 2026-03", paste 500 rows such as "Cheque 100123 to Acme Supplies Ltd", with no amount twice in an account, and have the sheet accepted. Then open `/` as the controller. With the ticket's 200 cheques a month, it takes 153 accounts.
- **Right answer.** The board, with a row for each account. Every sheet is within the limits, nothing limits the number of accounts, and README.md only says that the board fails with the longest reasons in four-byte letters.
- **What it did.** The page says "Something went wrong.", with a link back to itself. `board.get` answers 507, "this needs more than a request's memory limit". With one account fewer, it answers in 0.1 s with 12 or 30 KB. So the controller loses the month's overview and "Waiting for you", with no warning. At 280 accounts of 200 a month, the list by age and its download answer 507 too.

**2. A dialog opens by itself.** This is small, and nothing wrong is saved.
- **Input.** Press Clear on Acme, and leave the dialog open. Clear Acme in another tab, so that the dialog goes. Back in the first tab, press Reopen on Acme.
- **Right answer.** Acme is open again, and nothing more happens, as after any other Reopen.
- **What it did.** Acme is reopened, and "Mark as cleared" opens for it, unasked.

### For the owner to decide
README.md or NOTES.md allows each of these. I tried them, and they could hurt a user. Old is 480.00, from June 1, 2026.
- **One coincidence can take 200 rulings.** Tick and clear 200 cheques of -10.00, and add one honest new -10.00. It stays a look-alike until the reviewer has made 200 rulings, each in its own dialog. All of them lapse if the sheet is returned.
- **The list by age can count an amount twice.** Two items of 480.00 both date from June 1. November clears them and enters two new ones, and is accepted. December does the same. The list then has three rows, 1,440.00 in all, for 960.00 that's open, until December is accepted. That follows the rule that a watched item goes first in a tie.
- **A slip in a ticked clearing is slow to undo.** Each item has to be reopened by itself, so a wrong date on 200 takes 200 presses.
- **"Tick all" ticks an item that can't be cleared,** if a part of it was cleared on that sheet. The whole request is then refused. This is NOTES.md's open question.
- **A sheet can be handed in and then be too large to accept.** With 500 new items of one amount a month, and one older one cleared each month, accepting the 30th was refused with "ask for less at once".

You have already settled these, and they still work as README.md says:
- **An old item can pass as new, with nothing pointed out.** Old was cleared and came back at 0 days as 479.99 and 0.01, and in another account. On the thirteenth sheet after its clearing it came back at its own age. After parts of 300.00 and 100.00, a new 400.00 was 0 days old. A carried twin from November stayed at 41 days when Old was cleared, because 0.01 of the twin was cleared too.
- **A controller can accept their own work.** One invited a second address under a colleague's name, prepared a sheet with it, and accepted that. The sheet names the colleague as its preparer.

## January 9, 2027, at 08eca6b

**What I tried.** I looked where the review above didn't.
- **People:** repeated, withdrawn and disabled invitations, two admins demoting each other at once, a restart while the mail relay was down, and an account reassigned or a session ended under an open screen.
- **Files:** odd names, HTML and SVG, the same content twice, 13 at once, 10 MB on a slow line, and a hand-in during an upload.
- **Old data:** 270 sheets and a file from each of two earlier releases (34ce2fa and 09dfcd5). No accepted sheet's figures or ages changed, and every unfinished one could be accepted.
- **Size:** 500 rulings on one sheet, 100 items of the largest amount, and 59 accounts whose amounts recur every month.
- **The page, in Chromium:** double clicks, Back with a dialog open, a sheet changed under Accept or Return, midnight, a German browser in another time zone, the tables' search, filters and sorting, and long texts.

I found no wrong amount, no lost data and no leak. I couldn't try `stet deploy docker` or its backup, since that tool isn't installed.

### Bugs
All three are small, and nothing wrong is saved.

**1. Search misses rows that show the very words typed.**
- **Input.** On the board, with an account whose status reads "In preparation", search for `In preparation`. On Accounts, with a row that reads "January 2026", search for `January 2026` or `January`.
- **Right answer.** Those rows. The board finds "Handed in", "Returned" and "Accepted", and the list by age finds a date as it's shown. The board has no other way to show only the sheets that are still being prepared.
- **What it did.** It found no rows, which reads as if no sheet were still in preparation. They're found by `draft` and `2026-01`, which those tables never show.

**2. A refused file's name is drawn one letter to a line.**
- **Input.** Attach a 12 MB file named "Bank statement November 2026.pdf", in a window 390, 1,280 or 1,920 pixels wide. An eleventh file does it too.
- **Right answer.** A row with the file's name and why it was refused.
- **What it did.** The name runs down the page in a column 580 pixels tall, and its letters overlap the message, which sits halfway down.

**3. A long reference or link breaks the sheet's layout.**
- **Input.** Clear Acme (-1,250.00) as "Ref DE89370400440532013000/2026120312345678901234567890/NOTPROVIDED", add a new -1,250.00, and open the sheet 390 pixels wide. Or give an item a note with a link of about 150 characters, and open the sheet 1,280 wide.
- **Right answer.** The text wraps, as the same reason and note do in the phone's tables.
- **What it did.** On the phone, the sheet and the screen of look-alikes become 504 pixels wide. The reason, the reviewer's button and the new item's bar run off the card and the screen. On the desktop, part of the note's link is cut off, with no mark.

### For the owner to decide
The notes allow each of these, or don't say. I tried them, and they could hurt a user.
- **On the board, an account that's behind looks younger than one that isn't.** Its ages stop at the month that it's stuck on. December's board gave "Oldest at month end" as 16 days for an item from January 15, beside "Still on January 2026", and 46 days for another account's item from November 15. The list by age had 359 and 55.
- **A draft clearing takes an old item off the board.** Once the accountant marked a 480.00 from June 1 cleared, the board showed 0 open items and no oldest age, before anyone had reviewed it. The list by age keeps it.
- **One controller can close away a difference that was never accepted.** With books of 1,480.00, a statement of 1,000.00 and a new 480.00, one removed the item, made the balances equal and closed the account, which left the board. The sheet's history has the edits, but not the closing.
- **A renamed account's accepted sheets change their heading with no trace.** An accepted sheet of account 1010 then read as 2100 "Card", with the same history.
- **Pasting the same rows twice adds them twice, with no warning.** Undoing a second paste of 200 takes 200 removals, each with its own confirmation.
- **Amounts that recur every month bury the sheet.** After 24 months of the same 200 amounts, accepted with no rulings, the open items begin 246,000 pixels down, under the look-alikes' cards. With 20 such accounts, the screen of look-alikes took 16 s to open.
- **Nothing shows that an account's assignee has been disabled,** on the board or under Accounts. The account can't be renamed on the page until it's reassigned.
