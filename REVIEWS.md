# Reviews

## January 9, 2027, at c5a294f

**What I tried.** On the built server: 960 random sheets with parts, ticked items, reopening and rulings, whose amounts and ages all matched a model written from NOTES.md; odd pasted rows, and the download of them; a stranger, an auditor and a visitor; 30 overlapping clearings at once; a kill and a restart; and offices of up to 280 accounts. In scenes: odd amounts in the forms, lost, late and repeated requests, and dialogs left open while the sheet changed. In Chromium: ticking 6,000 items, and tabbing and scrolling through 200 at desktop and phone widths. I found no wrong amount or age, no lost data and no leak.

### Bugs

**1. The first screen stops loading in a large office, with ordinary texts.**
- **Input.** Set up 61 accounts from November 2025. On each of their 13 sheets to November 2026, tick and clear all the carried items as "Cleared on the bank statement for 2026-03", paste 500 rows such as "Cheque 100123 to Acme Supplies Ltd", with no amount twice in an account, and have the sheet accepted. Then open `/` as the controller. With the ticket's 200 cheques a month, it takes 153 accounts.
- **Right answer.** The board, with a row for each account. Every sheet is within the limits, nothing limits the number of accounts, and README.md only says that the board fails with the longest reasons in four-byte letters.
- **What it did.** The page says "Something went wrong.", with a link back to itself. `board.get` answers 507, "this needs more than a request's memory limit". With one account fewer, it answers in 0.1 s with 12 or 30 KB. So the controller loses the month's overview and "Waiting for you", with no warning. At 280 accounts of 200 a month, the list by age and its download answer 507 too.

**2. A dialog opens by itself.** This is small, and nothing wrong is saved.
- **Input.** Press Clear on Acme, and leave the dialog open. Clear Acme in another tab, so that the dialog goes. Back in the first tab, press Reopen on Acme.
- **Right answer.** Acme is open again, and nothing more happens, as after any other Reopen.
- **What it did.** Acme is reopened, and "Mark as cleared" opens for it, unasked.

### For the owner to decide
README.md or NOTES.md allows each of these. I tried them, and they could hurt a user. Old is 480.00, from June 1, 2026.
- **One coincidence can take 200 rulings.** Tick and clear 200 cheques of -10.00, and add one honest new -10.00. It stays a look-alike until the reviewer has made 200 rulings, each in its own dialog. All of them lapse if the sheet is returned.
- **The list by age can count an amount twice.** Two items of 480.00 both date from June 1. November clears them and enters two new ones, and is accepted. December does the same. The list then has three rows, 1,440.00 in all, for 960.00 that's open, until December is accepted. That follows the rule that a watched item goes first in a tie.
- **A slip in a ticked clearing is slow to undo.** Each item has to be reopened by itself, so a wrong date on 200 takes 200 presses.
- **"Tick all" ticks an item that can't be cleared,** if a part of it was cleared on that sheet. The whole request is then refused. This is NOTES.md's open question.
- **A sheet can be handed in and then be too large to accept.** With 500 new items of one amount a month, and one older one cleared each month, accepting the 30th was refused with "ask for less at once".

You have already settled these, and they still work as README.md says:
- **An old item can pass as new, with nothing pointed out.** Old was cleared and came back at 0 days as 479.99 and 0.01, and in another account. On the thirteenth sheet after its clearing it came back at its own age. After parts of 300.00 and 100.00, a new 400.00 was 0 days old. A carried twin from November stayed at 41 days when Old was cleared, because 0.01 of the twin was cleared too.
- **A controller can accept their own work.** One invited a second address under a colleague's name, prepared a sheet with it, and accepted that. The sheet names the colleague as its preparer.
