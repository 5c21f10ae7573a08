// These tests break each rule in `State.rules` on purpose. The mutations never do, so nothing else
// would notice if a rule were weakened or removed.
import ../share/item { Clearing }
import ../share/money { ItemAmount, Money }
import ./office { day, entry, month }
import ./sheet { add, Balances, clear, clear_part, january, next_of, Ruling, Status }

fn bank() -> Account {
  Account {
    number: "1010",
    name: "Bank",
    assignee_id: "ann",
    first_month: month("2027-01"),
    current_month: month("2027-01"),
  }
}

// Returns the name of the rule that stops this edit, or none. Ann is an accountant, Aldo is an
// auditor, and everyone else is a controller.
fn broken_unrecorded(before: State, user_id: Str, make_edit: fn(edit State)) -> Text? {
  role: Role = match user_id {
    "ann" => :accountant
    "aldo" => :auditor
    else => :controller
  }

  var after = copy before
  var tx = saved_state.fake_tx(user_id, now(), role.rank())
  make_edit(edit after)
  saved_state.run_rules(before, after, edit tx)
  tx.broken_rule.map(broken => "{broken.text()}")
}

fn now() -> Moment { month("2027-02").first_day().start_of_day() }

// The same, for an edit that comes with a new line in each sheet's history.
fn broken_rule(before: State, user_id: Str, make_edit: fn(edit State)) -> Text? {
  broken_unrecorded(before, user_id, db => {
    make_edit(edit db)
    for (account_id, which) in db.sheets.all().keys() {
      event = Event { user_id, at: now(), deed: :commented("Done") }
      db.history.put((account_id, which, "new"), Private(account_id, event))
    }
  })
}

test "only a controller can set someone else's name" {
  expect broken_rule(State {}, each("ann", "cora"), db => db.names.put("ann", "Ann")) is none
  expect broken_rule(State {}, "aldo", db => db.names.put("ann", "Ann"))
    == "only a controller can set someone else's name"
}

test "only a controller sets up or changes an account" {
  expect broken_rule(State {}, "cora", db => set_up(edit db, bank(), blank("2027-01"))) is none
  expect broken_rule(State {}, each("ann", "aldo"), db => set_up(edit db, bank(), blank("2027-01")))
    == "only a controller sets up or changes an account"
}

// Saves the sheet with a new revision.
fn put(edit db: State, sheet: Sheet) {
  key = ("bank", sheet.month)
  revision = db.sheets.get(key).map(row => sheet_rules.unlocked(row).revision + 1) else 0
  db.sheets.put(key, Private("bank", Sheet { ..sheet, revision }))
}

fn blank(which: Str) -> Sheet { Sheet { month: month(which) } }

fn set_up(edit db: State, account: Account, sheet: Sheet) {
  db.accounts.put("bank", account)
  put(edit db, sheet)
}

fn holding(sheet: Sheet) -> State {
  var db = State {}
  set_up(edit db, bank(), sheet)
  db
}

// January's sheet, which adds up. Ann and Cody, who is a controller, have both worked on it.
fn prepared(status: Status) -> Sheet {
  var sheet = Sheet { ..january(), status, preparer_ids: ["ann", "cody"] }
  sheet.work.balances = Balances { books: 404.75, statement: 0 }
  sheet
}

// Returns the rule that stops this person from making this edit to January's sheet, or none.
fn broken_by(user_id: Str, status: Status, make_edit: fn(edit Sheet)) -> Text? {
  var sheet = prepared(status)
  make_edit(edit sheet)
  broken_rule(holding(prepared(status)), user_id, db => put(edit db, sheet))
}

fn accept(edit db: State, sheet: Sheet) {
  put(edit db, Sheet { ..sheet, status: :accepted, passed_ages_on: true })
  put(edit db, next_of(sheet))
  db.accounts.put("bank", Account { ..bank(), current_month: month("2027-02") })
}

test "only an open account's assignee or a controller changes its sheets" {
  rule = "only an open account's assignee or a controller changes its sheets"
  expect broken_by(each("ann", "cody"), :draft, sheet => add(edit sheet, "fee", 5)) is none
  expect broken_by("aldo", :draft, sheet => { sheet.revision += 1 }) == rule
  var before = holding(prepared(:draft))
  before.accounts.put(
    "bank",
    each(Account { ..bank(), assignee_id: "bo" }, Account { ..bank(), is_closed: true }),
  )
  expect broken_rule(before, "ann", db => put(edit db, prepared(:handed_in))) == rule
}

test "no sheet is removed" {
  expect broken_rule(
    holding(prepared(each(:draft, :accepted))),
    "cora",
    db => db.sheets.remove(("bank", month("2027-01"))),
  ) is not none
}

test "a sheet is handed in only when it adds up and its month is over" {
  rule = "a sheet is handed in only when it adds up and its month is over"
  expect broken_by("ann", :draft, sheet => { sheet.status = :handed_in }) is none
  expect broken_by("ann", each(:draft, :handed_in), sheet => {
    add(edit sheet, "cent", 0.01)
    sheet.status = :handed_in
  }) == rule

  february = Sheet { ..prepared(:draft), month: month("2027-02") }
  expect broken_rule(holding(february), "ann", db => put(edit db, Sheet {
    ..february,
    status: :handed_in,
  })) == rule
}

fn clear_on(edit sheet: Sheet, date: Str) {
  sheet.work.clearings["deposit"] = Clearing { date: day(date), reason: "Credited" }
}

test "a new clearing is dated in its sheet's month" {
  rule = "a new clearing is dated in its sheet's month"
  (inside, outside) = each(("2027-01-01", "2026-12-31"), ("2027-01-31", "2027-02-01"))
  expect broken_by("ann", :draft, sheet => clear_on(edit sheet, inside)) is none
  expect broken_by("ann", :draft, sheet => clear_on(edit sheet, outside)) == rule

  // A backdated one that's already saved doesn't hold its sheet up, but can't be moved.
  var saved = prepared(:draft)
  clear_on(edit saved, "2026-07-01")
  var sheet = copy saved
  add(edit sheet, "fee", 5)
  expect broken_rule(holding(saved), "ann", db => put(edit db, sheet)) is none
  clear_on(edit sheet, "2026-06-01")
  expect broken_rule(holding(saved), "ann", db => put(edit db, sheet)) == rule
  saved.status = :handed_in
  expect broken_rule(holding(saved), "cora", db => accept(edit db, saved)) is none
}

test "a new clearing has its item's sign, and takes no more than is open" {
  rule = "a new clearing has its item's sign, and takes no more than is open"
  expect broken_by("ann", :draft, sheet => clear_part(edit sheet, "deposit", 479.99)) is none
  expect broken_by("ann", :draft, sheet => clear_part(edit sheet, "check", -75.24)) is none
  wrong: List<(Text, Money)> = [
    ("deposit", 480.01), ("deposit", 480.00), ("deposit", -5.00),
    ("check", -75.26), ("check", 5.00), ("other", 5.00),
  ]
  for (id, amount) in wrong {
    expect broken_by("ann", :draft, sheet => clear_part(edit sheet, id, amount)) == rule
  }

  // What it leaves has to be the difference, to the cent.
  left: ItemAmount? = each(some(179.99), some(180.01), some(-180.00), none)
  clearing = Clearing { date: day("2027-01-10"), reason: "Paid", portion: :part(300.00, left) }
  expect broken_by("ann", :draft, sheet => { sheet.work.clearings["deposit"] = clearing }) == rule
}

test "once a part of an item has been cleared, only the rest can be" {
  rule = "a new clearing has its item's sign, and takes no more than is open"
  var first = prepared(:draft)
  clear_part(edit first, "deposit", 300.00)
  saved = Sheet { ..prepared(:draft), opening: first.closing() }
  var sheet = copy saved
  clear_part(edit sheet, "deposit", 180.00)
  expect broken_rule(holding(saved), "ann", db => put(edit db, sheet)) is none
  if each(true, false) {
    clear(edit sheet, "deposit")
  } else {
    clear_part(edit sheet, "deposit", 180.01)
  }

  expect broken_rule(holding(saved), "ann", db => put(edit db, sheet)) == rule
}

test "whoever works on a sheet stays one of its preparers" {
  rule = "whoever works on a sheet stays one of its preparers"
  expect broken_by("cora", :draft, sheet => add(edit sheet, "fee", 5)) == rule
  expect broken_by("cora", :draft, sheet => { sheet.status = :handed_in }) == rule
  expect broken_by("cody", :draft, sheet => { sheet.preparer_ids = ["ann"] }) == rule
}

test "only a controller who didn't prepare a sheet reviews it" {
  rule = "only a controller who didn't prepare a sheet reviews it"
  handed_in = prepared(:handed_in)
  expect broken_rule(holding(handed_in), "cora", db => accept(edit db, handed_in)) is none
  expect broken_rule(holding(handed_in), "cody", db => accept(edit db, handed_in)) == rule
  expect broken_rule(holding(prepared(:draft)), "cora", db => accept(edit db, handed_in)) == rule
  expect broken_by("ann", :handed_in, sheet => { sheet.status = :accepted }) == rule

  ruling = Ruling { item_id: "deposit", reviewer_id: "cora", reason: "Seen" }
  expect broken_by("cora", :handed_in, sheet => sheet.rulings.push(ruling)) is none
  expect broken_by(
    each("ann", "cody"),
    each(:draft, :handed_in),
    sheet => sheet.rulings.push(ruling),
  ) == rule
}

// January's sheet has been handed in, and Cora has ruled on it.
fn ruled_on() -> Sheet {
  Sheet {
    ..prepared(:handed_in),
    rulings: [Ruling { item_id: "deposit", reviewer_id: "cora", reason: "Seen" }],
  }
}

test "rulings lapse when a sheet is returned or taken back" {
  (user_id, status) = each(("cora", Status.returned), ("ann", Status.draft))
  sent_back = Sheet { ..ruled_on(), status }
  expect broken_rule(holding(ruled_on()), user_id, db => put(edit db, Sheet {
    ..sent_back,
    rulings: [],
  })) is none

  expect broken_rule(holding(ruled_on()), user_id, db => put(edit db, sent_back))
    == "rulings lapse when a sheet is returned or taken back"
}

test "a ruling names the person who made it" {
  rule = "a ruling names the person who made it"
  expect broken_rule(holding(prepared(:handed_in)), "cleo", db => put(edit db, ruled_on())) == rule

  // Cleo may add a ruling of her own beside Cora's, but can't put words in Cora's mouth.
  var sheet = ruled_on()
  sheet.rulings.push(Ruling { item_id: "check", reviewer_id: "cleo", reason: "Seen too" })
  expect broken_rule(holding(ruled_on()), "cleo", db => put(edit db, sheet)) is none
  sheet.rulings[0].reason = "Guessed"
  expect broken_rule(holding(ruled_on()), "cleo", db => put(edit db, sheet)) == rule
}

test "a sheet's revision rises with each change" {
  var sheet = Sheet { ..prepared(:draft), revision: each(0, -1) }
  add(edit sheet, "fee", 5)
  expect broken_rule(holding(prepared(:draft)), "ann", db => {
    db.sheets.put(("bank", sheet.month), Private("bank", sheet))
  }) == "a sheet's revision rises with each change"
}

test "an accepted sheet never changes" {
  expect broken_by("cora", :accepted, sheet => { sheet.status = :draft })
    == "an accepted sheet never changes"
}

test "open items carry forward unchanged" {
  rule = "open items carry forward unchanged"
  changed = each(entry("Deposit", 480.01, "2026-06-01"), entry("Deposit", 480.00, "2027-01-01"))
  expect broken_by("ann", :draft, sheet => { sheet.opening.items[0].entry = changed }) == rule
  expect broken_by("cora", :handed_in, sheet => { sheet.status = :accepted }) == rule
  expect broken_rule(holding(prepared(:handed_in)), "cora", db => {
    accept(edit db, prepared(:handed_in))
    put(edit db, Sheet { month: month("2027-02") })
  }) == rule
}

test "a sheet is accepted with the ages that it showed" {
  expect broken_rule(holding(prepared(:handed_in)), "cora", db => {
    accept(edit db, prepared(:handed_in))
    put(edit db, prepared(:accepted))
  }) == "a sheet is accepted with the ages that it showed"
}

test "an account with items is never closed or removed" {
  rule = "an account with items is never closed or removed"
  closed = Account { ..bank(), is_closed: true }
  empty = holding(Sheet { month: month("2027-01") })
  expect broken_rule(empty, "cora", db => db.accounts.put("bank", closed)) is none
  expect broken_rule(holding(january()), "cora", db => db.accounts.put("bank", closed)) == rule
  expect broken_rule(holding(january()), "cora", db => db.accounts.remove("bank")) == rule
}

test "an account isn't closed while its balances differ" {
  closed = Account { ..bank(), is_closed: true }
  var sheet = blank("2027-01")
  sheet.work.balances = Balances { books: 1_000.00, statement: 1_000.00 }
  expect broken_rule(holding(sheet), "cora", db => db.accounts.put("bank", closed)) is none
  sheet.work.balances = Balances { books: each(999.99, 1_000.01), statement: 1_000.00 }
  expect broken_rule(holding(sheet), "cora", db => db.accounts.put("bank", closed))
    == "an account isn't closed while its balances differ"

  // One that's already closed stays so, and can still be renamed.
  var before = State {}
  set_up(edit before, closed, sheet)
  renamed = Account { ..closed, name: "Savings" }
  expect broken_rule(before, "cora", db => db.accounts.put("bank", renamed)) is none
}

test "a sheet's history is never rewritten" {
  key = ("bank", month("2027-01"), "1")
  event = Event { user_id: "ann", at: Moment.epoch(), deed: :handed_in }
  var before = State {}
  before.history.put(key, Private("bank", event))
  expect broken_rule(before, "cora", db => db.history.remove(key))
    == "a sheet's history is never rewritten"
}

test "each change to a sheet adds to its history" {
  expect broken_unrecorded(
    holding(prepared(:draft)),
    "ann",
    db => put(edit db, prepared(:handed_in)),
  ) == "each change to a sheet adds to its history"
}

test "a line of history is under its account, and says who made the change and when" {
  key = ("bank", month("2027-01"), "1")
  event = Event { user_id: "ann", at: now(), deed: :handed_in }
  expect broken_unrecorded(State {}, "ann", db => db.history.put(key, Private("bank", event)))
    is none
  forged = each(
    Private("card", event),
    Private("bank", Event { ..event, user_id: "cody" }),
    Private("bank", Event { ..event, at: now() - 24h }),
  )
  expect broken_unrecorded(State {}, "ann", db => db.history.put(key, forged))
    == "a line of history is under its account, and says who made the change and when"
}

fn bank_in(current_month: Str) -> Account {
  Account { ..bank(), current_month: month(current_month) }
}

// January has been accepted, and its items are on February's sheet.
fn in_february() -> State {
  var db = State {}
  accept(edit db, prepared(:handed_in))
  db
}

test "an account's first month is fixed, and only an acceptance moves it on" {
  rule = "an account's first month is fixed, and only an acceptance moves it on"
  expect broken_rule(in_february(), "cora", db => {
    db.accounts.put("bank", Account { ..bank_in("2027-02"), name: "Savings" })
  }) is none

  moved = each(bank_in("2027-01"), bank_in("2027-03"), Account {
    ..bank_in("2027-02"),
    first_month: month("2027-02"),
  })

  expect broken_rule(in_february(), "cora", db => db.accounts.put("bank", moved)) == rule

  // February is left behind with its items, for a March that has none.
  expect broken_rule(
    in_february(),
    "cora",
    db => set_up(edit db, bank_in("2027-03"), blank("2027-03")),
  ) == rule
  expect broken_rule(State {}, "cora", db => set_up(edit db, bank_in("2027-02"), blank("2027-02")))
    == rule
  expect broken_rule(State {}, "cora", db => db.accounts.put("bank", bank())) == rule
}

test "a sheet is under its account and month, and starts where the last ended" {
  rule = "a sheet is under its account and month, and starts where the last ended"
  stray = blank(each("2026-12", "2027-03", "2027-09"))
  expect broken_rule(in_february(), "cora", db => put(edit db, stray)) == rule
  expect broken_rule(State {}, "cora", db => set_up(edit db, bank(), january())) == rule
  expect broken_rule(State {}, "cora", db => {
    db.accounts.put("bank", bank())
    db.sheets.put(("bank", month("2027-01")), Private("card", blank("2027-01")))
  }) == rule
}

test "a release doesn't start on sheets that are out of order" {
  var db = in_february()
  expect month_rules.all_rows_are_in_order(db)
  match each(0..8) {
    0 => put(edit db, prepared(:handed_in))                             // two unfinished sheets
    1 => put(edit db, Sheet { ..blank("2027-02"), status: :accepted })  // none
    2 => put(edit db, blank("2027-03"))
    3 => put(edit db, Sheet { ..blank("2026-12"), status: :accepted })
    4 => db.sheets.remove(("bank", month(each("2027-01", "2027-02"))))
    5 => db.accounts.remove("bank")
    6 => db.sheets.put(
      ("bank", month("2027-02")),
      each(Private("card", blank("2027-02")), Private("bank", blank("2027-03"))),
    )
    else => {
      db.sheets.remove(("bank", month("2027-02")))
      set_up(edit db, bank_in("2027-03"), blank("2027-03"))
    }
  }

  expect not month_rules.all_rows_are_in_order(db)
}

test "the invariants test every row when there were no accounts before, as at a start" {
  var stray = State {}
  put(edit stray, blank("2027-01"))
  expect broken_unrecorded(stray, "cora", db => db.names.put("cora", "Cora"))
    == "an account's sheets skip no month, and only its last is unfinished"
}
