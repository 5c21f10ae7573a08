import sim
import ../share/money { ItemAmount }
import ./office { day, entry, month }

pub fn next_of(sheet: Sheet) -> Sheet {
  Sheet { month: sheet.month.plus_months(1) else panic("out of range"), opening: sheet.closing() }
}

// January's sheet, which carries a deposit of 480.00 and a check of -75.25.
pub fn january() -> Sheet {
  items: List<Item> = [
    Item { id: "deposit", entry: entry("Deposit", 480.00, "2026-06-01") },
    Item { id: "check", entry: entry("Check", -75.25, "2026-12-30") },
  ]
  Sheet { month: month("2027-01"), opening: Opening { items } }
}

pub fn clear(edit sheet: Sheet, id: Str) {
  sheet.work.clearings[id] = Clearing { date: sheet.month.first_day(), reason: "Found" }
}

pub fn clear_part(edit sheet: Sheet, id: Str, amount: Money) {
  left = ItemAmount.of((sheet.opening.item(id)?.open_amount() else 0) - amount)
  sheet.work.clearings[id] = Clearing {
    date: sheet.month.first_day(),
    reason: "Paid",
    portion: :part(amount, left),
  }
}

pub fn add(edit sheet: Sheet, id: Str, amount: Money) {
  sheet.work.added.push(NewItem { id, entry: entry(id, amount, "{sheet.month.last_day()}") })
}

test "a sheet adds up only when its open items match the difference to the cent" {
  var sheet = january()
  expect not sheet.adds_up()
  sheet.work.balances = Balances { books: 1_404.75, statement: 1_000.00 }
  expect sheet.adds_up()
  clear(edit sheet, "check")
  expect sheet.unexplained() == some(-75.25)
  add(edit sheet, "fee", -75.24)
  expect sheet.unexplained() == some(-0.01) and not sheet.adds_up()
  add(edit sheet, "rounding", -0.01)
  expect sheet.adds_up()
}

test "a sheet can be handed in on its month's last day, and not before" {
  var sheet = january()
  sheet.work.balances = Balances { books: 404.75, statement: 0 }
  expect sheet.obstacle(day("2027-01-30")) is not none
  expect sheet.obstacle(day("2027-01-31")) is none
}

test "the next month opens with the items that weren't cleared, and the new ones" {
  var sheet = january()
  clear(edit sheet, "check")
  add(edit sheet, "fee", 12.00)
  expect sheet.closing().items.map(it => it.id) == ["deposit", "fee"]
  expect sheet.closing().items[0] == january().opening.items[0]
}

test "only the rest of an item counts toward the difference" {
  var sheet = january()
  clear_part(edit sheet, "deposit", 300.00)
  clear_part(edit sheet, "check", -0.25)
  sheet.work.balances = Balances { books: 1_404.75, statement: 1_000.00 }
  expect not sheet.adds_up()
  sheet.work.balances = Balances { books: 1_105.00, statement: 1_000.00 }
  expect sheet.adds_up()
}

test "the rest of an item carries forward with its entry and its parts, until nothing is left" {
  var sheet = january()
  instalments: List<Money> = [300.00, 179.99]
  for amount in instalments {
    clear_part(edit sheet, "deposit", amount)
    sheet = next_of(sheet)
  }

  rest = copy sheet.opening.items[0]
  expect rest.entry == january().opening.items[0].entry and rest.open_amount() == 0.01
  expect rest.parts.map(it => "{it.amount} {it.date} {it.reason}")
    == ["300.00 2027-01-01 Paid", "179.99 2027-02-01 Paid"]

  clear_part(edit sheet, "deposit", 0.01)
  expect sheet.closing().items.map(it => it.id) == ["check"] and sheet.open_total() == -75.25
}

test "a cleared item is recognized for twelve more months" {
  gap = each(0..=13)
  var sheet = january()
  clear(edit sheet, "deposit")
  for _ in 0..gap { sheet = next_of(sheet) }
  add(edit sheet, "again", 480.00)
  expect sheet.new_items()[0].since()
    == if gap <= 12 { day("2026-06-01") } else { sheet.month.last_day() }
}

test "two new items of a cleared one's amount are both pointed out" {
  var sheet = january()
  clear(edit sheet, "deposit")
  for id in ["decoy", "again"] { add(edit sheet, id, 480.00) }
  expect sheet.new_items().map(it => it.since()) == [day("2026-06-01"), day("2026-06-01")]
}

test "an item that's still open has no look-alike" {
  var sheet = january()
  add(edit sheet, "another", 480.00)
  expect sheet.new_items()[0].forerunners.is_empty()
}

test "while a look-alike is open, a later item of that amount isn't pointed out" {
  var sheet = january()
  clear(edit sheet, "deposit")
  add(edit sheet, "again", 480.00)
  sheet = next_of(sheet)
  add(edit sheet, "another", 480.00)
  expect sheet.open_items().map(it => (copy it.id, it.since()))[1..]
    == [("again", day("2026-06-01")), ("another", day("2027-02-28"))]

  // Once the look-alike is cleared, it passes June's date on.
  clear(edit sheet, "again")
  expect sheet.new_items()[0].since() == day("2026-06-01")
}

test "a cleared item isn't watched once it has come back, or has been ruled settled" {
  var sheet = january()
  clear(edit sheet, "deposit")
  expect sheet.closing().watched.size == 1
  add(edit sheet, "again", 480.00)
  expect sheet.closing().watched.is_empty()
  sheet.rulings.push(Ruling {
    item_id: "deposit",
    reviewer_id: "cora",
    reason: "It's on the statement.",
  })

  expect sheet.closing().watched.is_empty() and sheet.new_items()[0].since() == day("2027-01-31")
}

// February's sheet clears the deposit from June, beside a twin from January 31.
fn february_with_twin() -> Sheet {
  var sheet = january()
  add(edit sheet, "twin", 480.00)
  sheet = next_of(sheet)
  clear(edit sheet, "deposit")
  sheet
}

test "a sheet that an earlier release accepted passes no age to a carried item, then or later" {
  accepted = Sheet { ..february_with_twin(), status: :accepted }
  twin = Item { id: "twin", entry: entry("twin", 480.00, "2027-01-31") }
  expect accepted.open_items()[1..] == [twin]
  expect next_of(accepted).outstanding()[1..].map(it => it.item) == [twin]
}

test "a sheet that an earlier release left unfinished does pass it on" {
  sheet = Sheet { ..february_with_twin(), status: each(:draft, :returned, :handed_in) }
  expect sheet.open_items()[1].since() == day("2026-06-01")
}

fn history_of(item: Item) -> List<Text> { item.forerunners.map(it => "{it.entry.description}") }

test "a carried look-alike keeps its own history, and a ruling takes it back to that" {
  var sheet = january()
  sheet.opening.items.push(Item { id: "older", entry: entry("Older", 480.00, "2026-02-01") })
  clear(edit sheet, "deposit")
  add(edit sheet, "again", 480.00)
  sheet = next_of(sheet)
  clear(edit sheet, "older")
  expect history_of(sheet.open_items()[1]) == ["Older", "Deposit"]

  sheet.rulings.push(Ruling { item_id: "older", reviewer_id: "cora", reason: "Seen" })
  expect sheet.open_items()[1].since() == day("2026-06-01")
}

test "a forerunner that two items share is listed once" {
  var sheet = january()
  clear(edit sheet, "deposit")
  add(edit sheet, "again", 480.00)
  sheet.work.added.push(NewItem { id: "older", entry: entry("Older", 480.00, "2026-02-01") })
  sheet = next_of(sheet)
  clear(edit sheet, "older")
  expect history_of(sheet.open_items()[1]) == ["Deposit", "Older"]
}

test "a part passes its age to a new item of its own amount, for twelve more months" {
  gap = each(0, 12, 13)
  amount: Money = each(300.00, 180.00, 480.00)
  var sheet = january()
  clear_part(edit sheet, "deposit", 300.00)
  for _ in 0..gap { sheet = next_of(sheet) }
  add(edit sheet, "again", amount)
  expect sheet.new_items()[0].since()
    == if gap <= 12 and amount == 300.00 { day("2026-06-01") } else { sheet.month.last_day() }
}

test "a new look-alike ends the watch on one of two equal parts" {
  var sheet = january()
  clear_part(edit sheet, "deposit", 100.00)
  sheet = next_of(sheet)
  clear_part(edit sheet, "deposit", 100.00)
  add(edit sheet, "again", 100.00)
  expect sheet.closing().watched.map(it => it.month) == [month("2027-02")]
}

test "a carried item is compared by what's open of it after the sheet's clearing" {
  var sheet = february_with_twin()
  clear_part(edit sheet, "twin", 20.00)
  expect sheet.open_items()[1].since() == day("2027-01-31")
  clear_part(edit sheet, "deposit", 460.00)
  expect sheet.open_items().last()?.since() == day("2026-06-01")
}

test "the rest isn't its own part's look-alike, even by way of an item that was" {
  var sheet = january()
  clear_part(edit sheet, "deposit", 240.00)
  expect sheet.open_items()[0].forerunners.is_empty()
  sheet.work.added.push(NewItem { id: "older", entry: entry("Older", 240.00, "2026-02-01") })
  sheet = next_of(sheet)
  expect history_of(sheet.open_items()[2]) == ["Deposit"]
  clear(edit sheet, "older")
  expect history_of(sheet.open_items()[0]) == ["Older"]
}

fn rows_of(sheet: Sheet) -> List<Text> {
  sheet.outstanding()
    .map(it => "{it.item.id} {it.amount}{if it.is_marked_cleared { " cleared" } else { "" }}")
}

test "a part is listed beside the rest, until a new item takes its place or it's accepted" {
  var sheet = january()
  clear_part(edit sheet, "deposit", 240.00)
  expect rows_of(sheet) == ["deposit 240.00", "deposit 240.00 cleared", "check -75.25"]
  expect rows_of(next_of(sheet)) == ["deposit 240.00", "check -75.25"]
  add(edit sheet, "again", 240.00)
  expect rows_of(sheet) == ["deposit 240.00", "check -75.25", "again 240.00"]
}

// February's sheet clears the last 180.00 of the deposit.
fn february_with_last_part() -> Sheet {
  var sheet = january()
  clear_part(edit sheet, "deposit", 300.00)
  sheet = next_of(sheet)
  clear_part(edit sheet, "deposit", 180.00)
  sheet
}

test "an original amount is watched for twelve months after its last part" {
  var sheet = february_with_last_part(), gap = each(0, 12, 13)
  for _ in 0..gap { sheet = next_of(sheet) }
  add(edit sheet, "again", 480.00)
  expect sheet.new_items()[0].since()
    == if gap <= 12 { day("2026-06-01") } else { sheet.month.last_day() }
}

test "an original amount takes its turn in giving way, and goes first in a tie" {
  (first_date, gives_way) = each(("2026-05-31", true), ("2026-06-01", false), ("2026-06-02", false))
  var sheet = february_with_last_part()
  sheet.opening.items.insert(0, Item { id: "other", entry: entry("Other", 480.00, first_date) })
  clear(edit sheet, "other")
  add(edit sheet, "again", 480.00)
  expect rows_of(sheet).has("other 480.00 cleared") == not gives_way
  add(edit sheet, "and again", 480.00)
  expect rows_of(sheet)
    == ["deposit 180.00 cleared", "check -75.25", "again 480.00", "and again 480.00"]
}

type Fate = stays_open | is_cleared | is_new

test "the list by age has an amount once for each item, however many were entered again" (
  items: List<(Fate, Bool, u8)>,
) {
  var sheet = Sheet { month: month("2027-01") }
  for i, (fate, is_deposit, days) in items {
    amount: Money = if is_deposit { 480.00 } else { -480.00 }
    if fate is :is_new {
      add(edit sheet, "{i}", amount)
      continue
    }

    first_date = day("2026-12-31").plus_days(-Int(days)) else panic("that's in range")
    sheet.opening.items.push(Item { id: "{i}", entry: entry("Old", amount, "{first_date}") })
    if fate is :is_cleared { clear(edit sheet, "{i}") }
  }

  deposits = items.filter(it => it.1).map(it => it.0)
  expect sheet.outstanding().count(it => it.amount == 480.00)
    == deposits.count(it => it is :stays_open)
      + max(deposits.count(it => it is :is_cleared), deposits.count(it => it is :is_new))
}

// In each month, every carried item is cleared, and `count` are added with a few amounts among
// them.
fn busy_sheet(months: Int, count: Int, amounts: Int) -> Sheet {
  var sheet = Sheet { month: month("2026-01") }
  for number in 0..months {
    if number > 0 { sheet = next_of(sheet) }
    for id in sheet.opening.items.map(it => copy it.id) { clear(edit sheet, id) }
    for i in 0..count {
      add(edit sheet, "{number}-{i}", Money.units(999 + i % amounts))
    }
  }

  sheet
}

test "a full sheet of one amount is closed without copying every cleared item for each new one" {
  sheet = busy_sheet(3, 500, 1)
  expect sim.bytes_allocated(() => _ = sheet.closing()) < 10_000_000
}

type Months = Int where 1 <= it <= 14
type Count = Int where 100 <= it <= 200
type Amounts = Int where 1 <= it <= 200

fn expect_a_few_copies(sheet: Sheet) {
  closing = sheet.closing()
  var copies = List<(Sheet, Opening)>()
  one_copy = sim.bytes_allocated(() => copies.push((copy sheet, copy closing)))
  expect sim.bytes_allocated(() => _ = sheet.open_items()) < 10 * one_copy
  expect sim.bytes_allocated(() => _ = sheet.outstanding()) < 10 * one_copy
  expect sim.bytes_allocated(() => _ = sheet.closing()) < 10 * one_copy
}

test "working out a sheet's items takes a few copies of it, however its amounts repeat" (
  months: Months,
  count: Count,
  amounts: Amounts,
) {
  set_time_limit(2m)
  expect_a_few_copies(busy_sheet(months, count, amounts))
}

// These are the costliest that are known, since 129 items have just outgrown a list's room.
test "it takes no more with 129 items a month" {
  expect_a_few_copies(busy_sheet(2, 129, each(109, 129)))
}
