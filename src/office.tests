// The people and the account that most scenes start with.
import calls { Edit, Seen }
import csv
import test_tabs { BrowserTab, css }
import time { YearMonth }
import server/scenarios { move_clock, TestClient }
import ../share/money { Money }
import ./aged_item { AgedItem }
import ./carried { clearing_on }
import ./item { entry }
import ./ledger { Details }
import ./people { invited }
import ./sheet { Balances, SheetId }
import ./sheets { Version }
import ./ageing
import ./preparing
import ./review

// Ann is an accountant, and Cora is the controller. Scenes start on March 1, 2027.
pub data Office { ann: TestClient, ann_id: Text, cora: TestClient, cora_id: Text, bank_id: Text }

// Ann has the bank account, which is checked from `first_month` on.
pub fn open_office(first_month: Str = "2026-11") -> Office {
  ((ann, ann_id), (cora, cora_id)) = (invited("ann"), invited("cora", :controller))
  details = Details { number: "1010", name: "Bank", assignee_id: ann_id }
  bank_id = cora.send(Server.ledger.add(details, month(first_month)))
  Office { ann, ann_id, cora, cora_id, bank_id }
}

// The same, with the clock put back to that day of January 2027.
pub fn office_in_january(first_month: Str, day: Int = 8) -> Office {
  move_clock(24h * (day - 60))
  open_office(first_month)
}

// November has been accepted with a deposit of 480.00 from June 1, whose id this also returns.
pub fn office_with_deposit() -> (Office, Text) {
  office = open_office()
  id = office.bank("2026-11")
  office.ann.send(Server.preparing.add_item(id, entry("Deposit", 480, "2026-06-01")))
  office.finish(id)
  item_id = copy office.ann.send(Server.sheets.get(id)).open[0].item.id
  (office, item_id)
}

pub fn month(text: Str) -> YearMonth { YearMonth.parse(text) else panic("that isn't a month") }

// Returns the id of the new account's first sheet.
pub fn Office.add_account(
  self,
  number: Str,
  name: Str,
  assignee_id: Str,
  first_month: Str,
) -> SheetId {
  account_id =
    @cora.send(Server.ledger.add(Details { number, name, assignee_id }, month(first_month)))
  SheetId { account_id, month: month(first_month) }
}

pub fn Office.bank(self, which: Str) -> SheetId {
  SheetId { account_id: @bank_id, month: month(which) }
}

// The sheet as it is now, for a call that decides on it.
pub fn seen(person: TestClient, id: SheetId) -> Seen<Version> {
  Seen.of(person.send(Server.sheets.get(id)).version)
}

// Enters balances in which the books are higher than the statement by `difference`.
pub fn enter_balances(person: TestClient, id: SheetId, difference: Money) {
  balances = Balances { books: 10_000.00 + difference, statement: 10_000.00 }
  saved = person.send(Server.sheets.get(id)).sums.balances
  _ = person.send(Server.preparing.set_balances(id, Edit.of(saved, some(balances))))
}

// Enters balances that fit the open items, and hands the sheet in.
pub fn hand_in(person: TestClient, id: SheetId) {
  enter_balances(person, id, person.send(Server.sheets.get(id)).sums.open_total)
  person.send(Server.review.hand_in(seen(person, id)))
}

// Ann hands the sheet in, and Cora accepts it.
pub fn Office.finish(self, id: SheetId) {
  hand_in(@ann, id)
  @cora.send(Server.review.accept(seen(@cora, id)))
}

// Ann adds an item to the bank's sheet for that month.
pub fn Office.enter(self, which: Str, name: Str, first_date: Str, amount: Money = 480) {
  @ann.send(Server.preparing.add_item(@bank(which), entry(name, amount, first_date)))
}

// Ann clears that amount of an item, or else all that's open.
pub fn Office.clear(self, which: Str, name: Str, date: Str, amount: Str? = none) {
  item = @open_item(@bank(which), name)
  all = "{item.amount.abs()}"
  @ann.send(clearing_on(@bank(which), item.id, date, amount: amount else all))
}

fn Office.open_item(self, id: SheetId, name: Str) -> AgedItem {
  lines = @ann.send(Server.sheets.get(id)).open
  (lines.first_where(it => it.item.entry.description == name) else panic("it isn't open")).item
}

pub fn Office.id_of(self, id: SheetId, name: Str) -> Text { @open_item(id, name).id }

// Each item of the list by age, with its combined age. The download has to agree.
pub fn Office.list_by_age(self) -> List<Text> {
  items = @cora.send(Server.ageing.report()).items
  listed = items.map(it => "{it.item.entry.description} {it.item.age}")
  downloaded = csv.rows(@cora.get("/open-items.csv").body, ',')
  expect downloaded[1..].map(cells => "{cells[2]} {cells[6]}") == listed
  listed
}

pub fn sheet_tab(person: TestClient, id: SheetId) -> BrowserTab {
  person.open_tab("/accounts/{id.account_id}/{id.month}")
}

// Returns the rows of the table in `place`, each as its first cells with bars between them.
pub fn rows(tab: BrowserTab, place: Literal, columns: Size = 4) -> List<Text> {
  width = tab.count(css("{place} thead th"))
  tab.texts(css("{place} tbody td")).chunks(width).map(cells => cells[..columns].join(" | "))
}

pub fn add_by_form(tab: BrowserTab, description: Str, amount: Str, first_date: Str) {
  tab.click("Add item")
  tab.type("Description", description)
  tab.type("Amount", amount)
  tab.type("First date", first_date)
  tab.click("Save item")
}
