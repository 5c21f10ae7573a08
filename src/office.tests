// The helpers that scenes share. One that only a single file uses stays in that file.
import calls { Edit, Seen, Upload }
import csv
import test_tabs { BrowserTab, css }
import time { Date, YearMonth }
import server/scenarios {
  Checkpoint, TestClient, anonymous, as_user, becomes_true, checkpoint, last_as_reply, move_clock,
}
import ../share/item { Entry }
import ../share/money { Money, read_unsigned }
import ./aged_item { AgedItem }
import ./ledger { Details }
import ./roles { Role }
import ./sheet { Balances, SheetId }
import ./sheets { Version }
import ./account
import ./ageing
import ./carried
import ./evidence
import ./people
import ./preparing
import ./reset
import ./review

// ## Values

pub fn day(text: Str) -> Date { Date.parse(text) else panic("that isn't a date") }

pub fn month(text: Str) -> YearMonth { YearMonth.parse(text) else panic("that isn't a month") }

pub fn entry(description: Str, amount: Money, first_date: Str) -> Entry {
  Entry { description, amount, first_date: day(first_date) }
}

// ## People

// Returns someone whom the admin has invited, and their id.
pub fn invited(name: Str, role: Role = :accountant) -> (TestClient, Text) {
  (admin, since) = (signed_in("admin"), checkpoint())
  admin.send(Server.people.invite(name, "{name}@example.com", role))
  anonymous().send(Server.reset.set_password(mailed_code(name, since), "a-password"))
  (signed_in(name), person_id(admin, name))
}

pub fn person_id(staff: TestClient, name: Str) -> Text {
  everyone = staff.send(Server.people.list())
  copy (everyone.first_where(it => it.email == "{name}@example.com") else panic("not listed")).id
}

// Returns the code that ends the link in the newest mail to them.
pub fn mailed_code(name: Str, since: Checkpoint) -> Text {
  to_them: Text = "MAIL {name.lower_ascii()}@example.com"
  expect becomes_true(20s, () => not since.outgoing_calls(to_them).is_empty())
  line = copy last_as_reply(since.outgoing_calls(to_them)).body.lines()[0]
  Text(line.cut('#').1 else panic("that mail has no link"))
}

// The settings in `play` add an admin, who is `signed_in("admin")`.
pub fn signed_in(name: Str) -> TestClient {
  signing_in = Server.account.sign_in("{name}@example.com", "a-password")
  as_user(name).with_login(anonymous().post_call(signing_in))
}

pub fn sign_in_by_form(tab: BrowserTab, name: Str, password: Str) {
  tab.type("Email", "{name}@example.com")
  tab.type("Password", password)
  tab.click("Sign in")
}

// ## Offices to start from

// Ann is an accountant, and Cora is the controller. Scenes start on March 1, 2027.
pub data Office { ann: TestClient, ann_id: Text, cora: TestClient, cora_id: Text, bank_id: Text }

// Ann has the bank account, which is checked from `first_month` on.
pub fn open_office(first_month: Str = "2026-11") -> Office {
  ((ann, ann_id), (cora, cora_id)) = (invited("ann"), invited("cora", :controller))
  details = Details { number: "1010", name: "Bank", assignee_id: ann_id }
  bank_id = cora.send(Server.ledger.add(details, month(first_month)))
  Office { ann, ann_id, cora, cora_id, bank_id }
}

// The same, with the clock put back to January 9, 2027. The offices below all start from this.
pub fn office_in_january(first_month: Str) -> Office {
  move_clock(24h * -51)
  open_office(first_month)
}

// October has been accepted with Old, which is 480.00 from June 1, and with any others.
pub fn office_with_old(others: [(Text, Money)] = [], others_from: Str = "2026-08-01") -> Office {
  office = office_in_january("2026-10")
  office.enter("2026-10", "Old", "2026-06-01")
  for (name, amount) in others { office.enter("2026-10", name, others_from, amount: amount) }
  office.finish(office.bank("2026-10"))
  office
}

// November clears 300.00 of Old, and is accepted.
pub fn office_with_rest() -> Office {
  office = office_with_old()
  office.clear("2026-11", "Old", "2026-11-10", amount: "300.00")
  office.finish(office.bank("2026-11"))
  office
}

// December clears the last 180.00 of Old, and adds items of these amounts.
pub fn office_with_last_part(amounts: [Money]) -> Office {
  office = office_with_rest()
  office.clear("2026-12", "Old", "2026-12-03")
  for amount in amounts {
    office.enter("2026-12", "N{amount.units / 100}", "2026-12-10", amount: amount)
  }

  office
}

// On November's sheet, Ann clears Old and enters its amount again as Timing.
pub fn office_with_look_alike() -> Office {
  office = office_with_old()
  office.clear("2026-11", "Old", "2026-11-10")
  office.enter("2026-11", "Timing", "2026-11-21")
  office
}

// Ann enters a pair that cancels out in November, and clears the old item and half of the pair in
// December. The difference is 480.00 throughout.
pub fn office_with_twin() -> Office {
  office = office_with_old()
  office.enter("2026-11", "Twin", "2026-11-20")
  office.enter("2026-11", "Offset", "2026-11-20", amount: -480)
  office.finish(office.bank("2026-11"))
  for name in ["Old", "Offset"] { office.clear("2026-12", name, "2026-12-03") }
  office
}

// November's sheet, whose id this also returns, carries Acme, Brook and Deposit.
pub fn office_with_cheques() -> (Office, SheetId) {
  office = office_in_january("2026-10")
  office.enter("2026-10", "Acme", "2026-10-12", amount: -1_250.00)
  office.enter("2026-10", "Brook", "2026-10-20", amount: -300.00)
  office.enter("2026-10", "Deposit", "2026-06-01")
  office.finish(office.bank("2026-10"))
  (office, office.bank("2026-11"))
}

// ## Calls

// `Server.FILE.NAME(…)` makes the call that the page would. A client's `send` sends it and returns
// the result, or fails as it would on the page. `post_call` returns the whole reply.

// The sheet as it is now, for a call that decides on it.
pub fn seen(person: TestClient, id: SheetId) -> Seen<Version> {
  Seen.of(person.send(Server.sheets.get(id)).version)
}

// This reads the amount as the page does.
pub fn clearing_on(
  id: SheetId,
  item_id: Str,
  date: Str,
  amount: Str = "480",
) -> calls.ExportCall<()> {
  Server.carried.clear(id, item_id, read_unsigned(amount), day(date), "Credited")
}

// Each item is given by its id, and what was shown as open of it.
pub fn clearing_ticked(
  id: SheetId,
  items: [(Text, Money)],
  date: Str = "2026-11-10",
) -> calls.ExportCall<()> {
  Server.carried.clear_ticked(id, Map.of(items, it => it), day(date), "November statement")
}

pub fn attaching(id: SheetId, name: Str, content: Str = "Closing balance") -> calls.ExportCall<()> {
  Server.evidence.attach(id, Upload {
    client_file_name: name,
    client_content_type: "text/plain",
    bytes: content.bytes,
  })
}

// ## Working on a sheet

// Returns the id of the new account's first sheet.
pub fn Office.add_account(
  self,
  number: Str,
  name: Str,
  assignee_id: Str,
  first_month: Str,
) -> SheetId {
  account_id =
    @cora.send(Server.ledger.add(Details { number, name, assignee_id }, month(first_month)))
  SheetId { account_id, month: month(first_month) }
}

pub fn Office.bank(self, which: Str) -> SheetId {
  SheetId { account_id: @bank_id, month: month(which) }
}

// Enters balances in which the books are higher than the statement by `difference`.
pub fn enter_balances(person: TestClient, id: SheetId, difference: Money) {
  balances = Balances { books: 10_000.00 + difference, statement: 10_000.00 }
  saved = person.send(Server.sheets.get(id)).sums.balances
  _ = person.send(Server.preparing.set_balances(id, Edit.of(saved, some(balances))))
}

// Enters balances that fit the open items, and hands the sheet in.
pub fn hand_in(person: TestClient, id: SheetId) {
  enter_balances(person, id, person.send(Server.sheets.get(id)).sums.open_total)
  person.send(Server.review.hand_in(seen(person, id)))
}

// Ann hands the sheet in, and Cora accepts it.
pub fn Office.finish(self, id: SheetId) {
  hand_in(@ann, id)
  @cora.send(Server.review.accept(seen(@cora, id)))
}

// Ann adds an item to the bank's sheet for that month.
pub fn Office.enter(self, which: Str, name: Str, first_date: Str, amount: Money = 480) {
  @ann.send(Server.preparing.add_item(@bank(which), entry(name, amount, first_date)))
}

// Ann clears that amount of an item, or else all that's open.
pub fn Office.clear(self, which: Str, name: Str, date: Str, amount: Str? = none) {
  item = @open_item(@bank(which), name)
  all = "{item.amount.abs()}"
  @ann.send(clearing_on(@bank(which), item.id, date, amount: amount else all))
}

// ## Reading back

fn Office.open_item(self, id: SheetId, name: Str) -> AgedItem {
  lines = @ann.send(Server.sheets.get(id)).open
  (lines.first_where(it => it.item.entry.description == name) else panic("it isn't open")).item
}

pub fn Office.id_of(self, id: SheetId, name: Str) -> Text { @open_item(id, name).id }

// This gives "New 180.00 of 480.00 at 182, 10 on its own, after Old". The original amount is only
// there if it differs, and what follows the combined age only for a look-alike.
fn told(item: AgedItem) -> Text {
  original = if item.amount == item.entry.amount { "" } else { " of {item.entry.amount}" }
  var text = "{item.entry.description} {item.amount}{original} at {item.age}"
  if not item.forerunners.is_empty() { text += ", {item.own_age} on its own" }
  for earlier in item.forerunners { text += ", after {earlier.entry.description}" }
  text
}

pub fn Office.open_on(self, which: Str) -> List<Text> {
  @ann.send(Server.sheets.get(@bank(which))).open.map(line => told(line.item))
}

pub fn Office.cleared_on(self, which: Str) -> List<Text> {
  @ann.send(Server.sheets.get(@bank(which))).cleared.map(line => told(line.item))
}

// Each row of the list by age, with its amount and its combined age. The download has to agree.
pub fn Office.list_by_age(self) -> List<Text> {
  rows = @cora.send(Server.ageing.report()).items
  downloaded = csv.rows(@cora.get("/open-items.csv").body, ',')
  expect downloaded[1..].map(cells => "{cells[2]} {cells[3]} {cells[6]} {cells[9]}")
    == rows.map(it => {
      "{it.item.entry.description} {it.item.amount} {it.item.age} {it.item.entry.amount}"
    })

  rows.map(it => {
    mark = if it.standing is :marked_cleared { ", cleared" } else { "" }
    "{it.item.entry.description} {it.item.amount} at {it.item.age}{mark}"
  })
}

// ## The page

pub fn sheet_tab(person: TestClient, id: SheetId) -> BrowserTab {
  person.open_tab("/accounts/{id.account_id}/{id.month}")
}

// Ann hands that month's sheet in, and Cora opens it.
pub fn review_tab(office: Office, which: Str) -> BrowserTab {
  hand_in(office.ann, office.bank(which))
  sheet_tab(office.cora, office.bank(which))
}

// Returns the rows of the table in `place`, each as its first cells with bars between them.
pub fn rows(tab: BrowserTab, place: Literal, columns: Size = 4) -> List<Text> {
  width = tab.count(css("{place} thead th"))
  tab.texts(css("{place} tbody td")).chunks(width).map(cells => cells[..columns].join(" | "))
}

// The lines of the history that are shown, newest first.
pub fn history_lines(tab: BrowserTab) -> List<Text> { tab.texts(css(".history li p")) }

pub fn add_by_form(tab: BrowserTab, description: Str, amount: Str, first_date: Str) {
  tab.click("Add item")
  tab.type("Description", description)
  tab.type("Amount", amount)
  tab.type("First date", first_date)
  tab.click("Save item")
}

// Makes a ruling from that look-alike's card, and returns what the dialog said that it would do.
pub fn rule_from(tab: BrowserTab, name: Str) -> Text {
  tab.click("Rule on {name}")
  told = tab.texts(css("dialog p")).join(" ")
  tab.type("How do you know?", "It's on page 2.")
  tab.click("Rule that it was settled")
  told.replace(" Your name and reason stay on the sheet.", "")
}
