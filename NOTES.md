# Notes

## Rules that must always hold
1. **Handing in.** A sheet is handed in only when what's open of its items adds up exactly to the books' balance less the statement's.
2. **Accepting.** Only a controller or an admin accepts a sheet, and only as it was handed in and as they last saw it. Whoever prepared it never accepts it. Anyone who has ever changed its balances, items or files, or handed it in, has prepared it.
3. **Accepted sheets.** An accepted sheet never changes, and nor do the amounts and ages that it shows. No sheet is ever deleted.
4. **Months.** An account has one unfinished sheet at a time. Accepting it starts the next month's, so no month is skipped. An account's first month can't be changed.
5. **Carrying forward.** Every item that's open on an accepted sheet is on the next month's, with the same open amount. Nobody can edit or remove it there, but only mark it cleared, wholly or in part. Its original amount and first date never change, even when a part of it clears or it takes on an age.
6. **Parts.** What's open of an item and the parts cleared from it add up exactly to the amount that was accepted, and all have its sign. The rest is never younger than it was carried in, and is never its own part's look-alike.
7. **Look-alikes.** Clearing an item never leaves a younger one of the same amount open on that sheet at a younger age, whichever was entered first. A new item with the amount of a watched one is pointed out too, and its age counts from the older one's first date. Only a ruling stops either.
   - A cleared item is watched on the sheet that clears it and the twelve after, until a sheet is accepted with a new look-alike of it or with a ruling on it.
   - An open item's amount is what's open of it after its sheet's clearing. Each part that's cleared, including the last, counts as a cleared item of that amount, with the combined age that its item was carried in with. The last of several parts also counts as clearing the original amount on that day.
   - A ruling is about one whole item, one part, or the original amount of an item that was cleared in parts. It leaves the item's other parts watched, and never makes its rest younger. Only a reviewer who didn't prepare the sheet can make one. It names them, and lapses if the sheet is returned or taken back.
8. **Ticks.** Clearing the ticked items clears every one of them or none, and never one that wasn't ticked.
9. **Closing.** An account isn't closed while it has items, or while its current sheet's balances differ.
10. **History.** Each change to a sheet is recorded in its history, in the name of whoever made it. A history is never rewritten.
11. **Overviews.** The board and the list by age show a large office in full. The board never shows an account's oldest open item as younger than its combined age on the last day of the board's month.
12. **Access.** People see and do only what this table gives them, and someone who isn't signed in sees nothing.

| Who | Sees | May |
|-|-|-|
| Accountant | The accounts assigned to them | Prepare, hand in, take back and comment on those accounts' sheets |
| Auditor | Every account | Change nothing |
| Controller | Every account | Do that on any account, accept or return a sheet, set up and assign accounts, invite accountants, and disable or enable accountants and auditors, or withdraw their invitations |
| Admin | Every account | Do what a controller does, and give roles |

### Data that earlier releases saved
It still opens, and its histories read the same. An unfinished sheet follows today's rules, but what was done before a rule existed stands:
- A sheet that was accepted before carried items could take on an age shows what it showed then.
- A clearing that's dated before its sheet's month stays.
- An account that was closed while its balances differed stays closed.

## Other rules

### People and accounts
- Inviting someone again sends a new link, and only an admin can change their role that way. If an invitation is withdrawn, that person's accounts are assigned to "Nobody".
- An account's number is unique. Its first month is this one or in the last three years. A closed account that's reopened goes on from the month where it stopped.

### Preparing a sheet
- Amounts are in one currency, with two decimals. An item is positive if it makes the books higher than the statement, and is never zero. In a clearing's amount or a pasted one, a comma can only mark thousands.
- Days are counted in UTC. An item's dates need a four-digit year, and can't be after its sheet's month or after tomorrow. A clearing's reason may give an earlier day than its date, in words.
- Pasted rows are added all together or not at all. Their dates are written as 2027-01-31. Blank lines are skipped, but count in the line number of a refusal.
- A sheet takes up to 500 new items, and up to 10 files of 10 MB each.
- Returning a sheet takes a reason.
- A sheet's history is shown newest first, up to 100 lines at a time.

### Clearing
- A clearing's amount starts as all that's open. It's typed without a sign, and each refusal says how much is open.
- An item that's partly cleared is shown as "180.00 of 480.00", with each part's amount, date and reason, and can take a note. The sheet that clears its last part shows the earlier ones with that. The history gives the part and what's left, both when it's cleared and when that's undone.
- Only carried items can be ticked, by someone who may prepare the sheet. Ticks aren't saved. An item loses its tick when it leaves the open items, and all do when the sheet is handed in. Enter on an item's box does what “Clear ticked” does.
- A ticked rest from an earlier sheet clears as its item's last part, and counts in the total by what's open. The history gets one line for all the ticked items, with their number, total, date and reason.
- The dialog for ticked items is about those that were ticked when it opened, with the amounts that they had then. If one has since been cleared, or what's open of it has changed, the refusal names the first such item.

### Ages and look-alikes
- On a sheet, ages are counted to its month's last day, and a cleared item's to the day that it cleared. On the board, a row's color and the sorting follow the age at the end of the board's month. Elsewhere ages are counted to today.
- A combined age runs from the earliest first date, and includes any gap between the items. If several cleared items fit, the oldest counts.
- Once a look-alike has been accepted, it carries the old item's age, and is watched in its turn when it's cleared. A new look-alike ends the watch on the oldest cleared item of its amount, and a carried one ends none.
- A ruling frees every item that takes on the cleared item's age on that sheet, new or carried, from that age and any that the cleared item had taken on. The reviewer is told which before they rule. A carried item goes back to the age that it was carried in with. If another cleared item fits, they take on its age, and that needs its own ruling.
- Any reviewer of a sheet may rule, even one who cleared the item on an earlier sheet.
- A look-alike's card, a ruling's dialog and the ruling name a part by its amount and the day that it cleared. They name an original amount by the day of its last part.

### The list by age
- It keeps a cleared item until its clearing has been accepted. A part that's marked cleared is a row of its own beside the rest, though the screen of look-alikes shows the item once. The bands' totals count every row, and ignore signs.
- For each new look-alike, one cleared item of its amount gives way, oldest first by combined age, so that the amount counts once. One that has been ruled on takes no turn, and none gives way to a carried look-alike.
- An item that's watched from an earlier sheet takes its turn in giving way, though it's already off the list. So does the original amount of an item that was cleared in parts, which has no row there or on the sheet. In a tie, watched items go first, then original amounts, and then those that have a row.
- In the download, a text that a spreadsheet would take for a formula starts with an apostrophe.

### Every screen
- A table's search finds a row by any status, badge or month that it shows, in the words that it shows.
- A word that's too long for its line, such as a bank reference or a link, is broken and shown in full. The exception is a person's own name in the top bar, which ends in “…”, and is left out below 1,024 pixels.
