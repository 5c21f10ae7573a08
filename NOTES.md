# Notes

## Rules that must always hold
1. A sheet is handed in only when what's open of its items adds up exactly to the books' balance less the statement's.
2. Whoever prepared a sheet never accepts it. Anyone who has ever changed its balances, items or files, or handed it in, has prepared it.
3. Only a controller or an admin accepts a sheet, and only as it was handed in and as they last saw it.
4. An accepted sheet never changes, and no sheet is ever deleted.
5. Every item that's open on an accepted sheet is on the next month's, with the same original amount, first date and open amount. Nobody can edit or remove it there, but only mark it cleared, wholly or in part.
6. A new item with the amount of a watched one is pointed out, and its age counts from the older one's first date. An item is watched on the sheet that clears it and the twelve after, until a sheet is accepted with a new look-alike of it or with a ruling on it. Only a reviewer who didn't prepare the sheet can make a ruling, which names them, and lapses if the sheet is returned or taken back.
7. An account isn't closed while it has items, or while its current sheet's balances differ. One that was closed before that rule stays closed.
8. Each change to a sheet is recorded in its history, in the name of whoever made it. A history is never rewritten.
9. An accountant sees only the accounts that are assigned to them, and someone who isn't signed in sees nothing.
10. An account has one unfinished sheet at a time. Accepting it starts the next month's, so no month is skipped. Its first month can't be changed.
11. Clearing an item never leaves a younger one of the same amount open on that sheet at a younger age, whichever was entered first, unless a reviewer has ruled on it.
12. Taking on an age never changes an item's own amount or first date, or what an accepted sheet shows.
13. What's open of an item and the parts cleared from it add up exactly to the amount that was accepted, and all have its sign.
14. Clearing a part never makes the rest younger than it was carried in, or changes the item's original amount, its first date or an accepted sheet. The rest is never its own part's look-alike.
15. In rules 6 and 11, an open item's amount is what's open of it after its sheet's clearing. Each part that's cleared, including the last, counts as a cleared item of that amount, with the combined age that its item was carried in with. The last of several parts also counts as clearing the original amount on that day.
16. A ruling is about one whole item, one part, or the original amount of an item that was cleared in parts. It leaves the item's other parts watched, and never makes its rest younger.
17. Either every ticked item is cleared, or none is.
18. Clearing the ticked items never clears one that wasn't ticked.
19. The board and the list by age show a large office in full, by the same rules as a small one.
20. The board never shows an account's oldest open item as younger than its combined age on the last day of the board's month.

| Who | Sees | May |
|-|-|-|
| Accountant | The accounts assigned to them | Prepare, hand in, take back and comment on those accounts' sheets |
| Auditor | Every account | Change nothing |
| Controller | Every account | Do that on any account, accept or return a sheet, set up and assign accounts, invite accountants, and disable or enable accountants and auditors, or withdraw their invitations |
| Admin | Every account | Do what a controller does, and give roles |

## Other rules
- Nobody joins by themselves. People are invited by email. Inviting someone again sends a new link, and only an admin can change their role that way.
- Amounts are in one currency, with two decimals. An item is positive if it makes the books higher than the statement, and is never zero.
- A sheet can be handed in from its month's last day. Days are counted in UTC.
- An item's dates need a four-digit year. They can't be after its sheet's month or after tomorrow. A clearing can't be dated before its sheet's month, though its reason may give an earlier day in words. One that was saved before this rule stays.
- A clearing's amount starts as all that's open. It's typed without a sign, with up to two decimals, and a comma can only mark thousands. It can't be zero or more than is open, and each refusal says how much is open.
- An item has one clearing on a sheet at most. Its line in the history gives the part and what's left, and so does the line for undoing it.
- Ticked items are cleared with one date and one reason, which have the limits of any clearing. Each is cleared of all that's open, so the rest of an item from an earlier sheet clears as its last part, and counts in the total by what's open. The history gets one line, with the number, the total, the date and the reason.
- Only carried items can be ticked, by someone who may prepare the sheet. Ticks aren't saved. An item loses its tick when it leaves the open items, and all do when the sheet is handed in. Enter on an item's box does what “Clear ticked” does.
- The dialog for ticked items is about those that were ticked when it opened, with the amounts that they had then. If one has since been cleared, or what's open of it has changed, the refusal names the first such item.
- An item that's partly cleared is shown as "180.00 of 480.00", with each part's amount, date and reason, and can still take a note. The sheet that clears its last part shows the earlier ones with that.
- On a sheet, ages are counted to its month's last day, and a cleared item's to the day that it cleared. On the board they're counted to the last day of the board's month, also in a row about an earlier sheet, and a row's color and the sorting follow that age. Elsewhere they're counted to today.
- A combined age runs from the earliest first date, and includes any gap between the items. If several cleared items fit, the oldest counts.
- A carried item becomes a look-alike when its sheet clears one of its amount with a greater combined age. An item that's only watched from an earlier sheet passes its age to new items alone. Sheets that were accepted before this rule show what they showed then, and those that were unfinished follow it.
- Once a look-alike has been accepted, it carries the old item's age, and is watched in its turn when it's cleared. A new look-alike ends the watch on the oldest cleared item of its amount, and a carried one ends none.
- The list by age keeps an item until its clearing has been accepted, and shows a new one as soon as it's entered. For each new look-alike, one cleared item of its amount gives way, oldest first by combined age, so the amount counts once. One that's watched from an earlier sheet takes its turn, and goes first in a tie, though it's already off the list. One that has been ruled on takes no turn, and none gives way to a carried look-alike. The bands' totals ignore signs.
- In the list by age, a part that's marked cleared is a row of its own beside the rest. Like any row, it counts in its band's total until the sheet is accepted. In the download, Amount is the row's, and Original amount is its item's. The screen of look-alikes shows the item once.
- The original amount of an item that was cleared in parts has no row, on the sheet or in the list by age, but takes its turn in giving way. In a tie it goes after the watched items, and before those that have a row.
- A look-alike's card, a ruling's dialog and the ruling name a part by its amount and the day that it cleared. They name an original amount by the day of its last part.
- A ruling is about the cleared item or part, so it frees every item that takes on its age on that sheet, new or carried, from that item's age and any that it had taken on. The reviewer is told which before they rule. A carried item goes back to the age that it was carried in with. If another cleared item fits, they take on its age, and that needs its own ruling.
- Any reviewer of a sheet may rule, even one who cleared the item on an earlier sheet.
- A table's search finds a row by any status, badge or month that it shows, in the words that it shows.
- A word that's too long for its line, such as a bank reference or a link, is broken and shown in full. The exception is a person's own name in the top bar, which ends in “…”, and is left out below 1,024 pixels.
- Returning a sheet takes a reason.
- A sheet's history is shown newest first, up to 100 lines at a time.
- An account's number is unique. Its first month is this one or in the last three years. A closed account that's reopened goes on from the month where it stopped.
- Pasted rows are added all together or not at all. Their dates are written as 2027-01-31, and a comma in an amount can only mark thousands.
- A sheet takes up to 500 new items, and up to 10 files of 10 MB each.
