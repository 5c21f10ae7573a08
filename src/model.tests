// Plays generated months on the server and on a plain model of NOTES.md, and compares the amounts
// and ages that the sheet, the board, the list by age and its download show. The model calls none
// of the app.
import csv
import time { Date }
import server/scenarios { kill, start }
import ../share/money { Money }
import ./main { play }
import ./office {
  clearing_on, clearing_ticked, day, entry, hand_in, month, Office, open_office, seen,
}
import ./sheet { SheetId }
import ./ageing
import ./board
import ./preparing
import ./review
import ./rulings
import ./sheets

// With so few amounts, items often look alike.
table Amount | value: Money {
  deposit    | 480.00
  refund     | -480.00
  half       | 240.00
}

// A clearing takes this much, or all that's open if that's less.
table Payment | most: Money {
  full        | 480.00
  half        | 240.00
  quarter     | 120.00
}

type Review = accept | rule | rule_on_carried | rule_and_return | crash
type Additions = List<(Amount, u8)> where it.size <= 3  // each with how many days old it is

// With `ticks`, the items of which all that's open clears are ticked, and cleared together.
data Plan {
  clears: [Bool; 3],
  payments: [Payment; 3] = [:full; 3],
  ticks: Bool = false,
  adds: Additions,
  review: Review,
}

type Plans = List<Plan> where it.size <= 5

// `amount` is what's open or what was cleared. An original amount that was cleared in parts has no
// row.
data Tracked {
  name: Text,
  amount: Money,
  original: Money,
  since: Date,
  cleared_in: Int? = none,
  has_row: Bool = true,
}

fn Tracked.turn(self) -> (Date, Int, Bool) { (@since, @cleared_in else 0, @has_row) }

// `items` has those from earlier sheets that are open or watched. Months are counted from 0.
type Model { items: List<Tracked> = [], added: List<Tracked> = [], month: Int = 0 }

fn Model.oldest_cleared(self, amount: Money) -> Tracked? {
  @items.filter(it => it.cleared_in is not none and it.amount == amount).min_by(it => it.turn())
}

// The oldest item that this sheet cleared, of those that have this one's amount and are older.
fn Model.older_twin(self, carried: Tracked) -> Tracked? {
  @items
    .filter(
      it => it.cleared_in == @month and it.amount == carried.amount and it.since < carried.since
    )
    .min_by(it => it.turn())
}

fn Model.open(self) -> List<Tracked> {
  carried = @items
    .filter(it => it.cleared_in is none)
    .map(it => Tracked { ..it, since: @older_twin(it)?.since else it.since })
  carried + @added.map(new => Tracked {
    ..new,
    since: min(new.since, @oldest_cleared(new.amount)?.since else new.since),
  })
}

fn Model.has_come_back(self, item: Tracked) -> Bool {
  @added.any(new => @oldest_cleared(new.amount) == item)
}

// Cleared items queue up by age, and each new item of their amount takes the place of one.
fn Model.gives_way(self, item: Tracked) -> Bool {
  queue = @items
    .filter(it => it.cleared_in is not none and it.amount == item.amount)
    .sorted_by(it => it.turn())
  queue.find(item) is some(place) and place < @added.count(new => new.amount == item.amount)
}

// `settled` is the item that has been ruled on, which stays listed if this sheet cleared it.
fn Model.listed(self, settled: Tracked?) -> List<Tracked> {
  waiting = @items.filter(it => it.cleared_in == @month and not @gives_way(it))
  all = @open() + waiting + if settled is some(it) and it.cleared_in == @month { [it] } else { [] }
  all.filter(it => it.has_row)
}

fn Model.accept(edit self) {
  watched = @items.filter(
    it => it.cleared_in is some(month) and @month - month < 12 and not @has_come_back(it)
  )
  @items = watched + @open()
  @added = []
  @month += 1
}

fn ages(items: [Tracked], on_day: Date) -> List<Text> {
  items
    .map(it => "{it.name} {it.amount} of {it.original} {time.days_between(it.since, on_day)}")
    .sorted()
}

fn compare(office: Office, id: SheetId, model: Model, settled: Tracked? = none) {
  sheet = office.ann.send(Server.sheets.get(id))
  expect sheet.sums.open_total == model.open().sum(it => it.amount)
  expect sheet.open
      .map(
        it => "{it.item.entry.description} {it.item.amount} of {it.item.entry.amount} {it.item.age}"
      )
      .sorted()
    == ages(model.open(), id.month.last_day())

  // On a later month's board, the account is behind.
  for shown in [id.month, month("2027-02")] {
    expect office.cora.send(Server.board.get(shown)).sheets[0].oldest_age
      == model.open().map(it => time.days_between(it.since, shown.last_day())).max()
  }

  listed = ages(model.listed(settled), day("2027-03-01"))
  report = office.cora.send(Server.ageing.report()).items
  expect report
      .map(
        it => "{it.item.entry.description} {it.item.amount} of {it.item.entry.amount} {it.item.age}"
      )
      .sorted()
    == listed
  rows = csv.rows(office.cora.get("/open-items.csv").body, ',')
  expect rows[1..].map(cells => "{cells[2]} {cells[3]} of {cells[9]} {cells[6]}").sorted() == listed
}

fn prepare(office: Office, id: SheetId, edit model: Model, plan: Plan) {
  last_day = "{id.month.last_day()}"
  var position = 0, cleared = List<Tracked>(), ticked = List<(Text, Money)>()
  for edit item in model.items {
    if item.cleared_in is not none { continue }
    if plan.clears[position % 3] {
      paid = min(plan.payments[position % 3].most, item.amount.abs())
      item_id = office.id_of(id, item.name)
      if plan.ticks and paid == item.amount.abs() {
        ticked.push((item_id, item.amount))
      } else {
        office.ann.send(clearing_on(id, item_id, last_day, amount: "{paid}"))
      }

      part = Tracked {
        ..item,
        amount: if item.amount < 0 { -paid } else { paid },
        cleared_in: model.month,
      }

      item.amount -= part.amount
      cleared.push(part)
      if item.amount == 0 and part.amount != item.original {
        cleared.push(Tracked { ..part, amount: item.original, has_row: false })
      }
    }

    position += 1
  }

  if not ticked.is_empty() { office.ann.send(clearing_ticked(id, ticked, date: last_day)) }
  model.items = model.items.filter(it => it.amount != 0) + cleared
  for i, (amount, days) in plan.adds {
    name = "item-{model.month}-{i}"
    since = id.month.last_day().plus_days(-Int(days)) else panic("that's in range")
    office.ann.send(Server.preparing.add_item(id, entry(name, amount.value, "{since}")))
    model.added.push(Tracked { name, amount: amount.value, original: amount.value, since })
  }
}

// Cora rules on the first new look-alike, or else on a carried one.
fn rule(office: Office, id: SheetId, edit model: Model) {
  new = copy model.added.first_where(it => model.oldest_cleared(it.amount) is not none)
    else return rule_on_carried(office, id, edit model)
  settle(office, id, edit model, new.name, model.oldest_cleared(new.amount))
}

// Cora rules on the first carried item that has taken on an age this month, if there's one.
fn rule_on_carried(office: Office, id: SheetId, edit model: Model) {
  carried = copy model.items.first_where(
    it => it.cleared_in is none and model.older_twin(it) is not none
  ) else return
  settle(office, id, edit model, carried.name, model.older_twin(carried))
}

fn settle(office: Office, id: SheetId, edit model: Model, look_alike: Str, settled: Tracked?) {
  office.cora.send(
    Server.rulings.rule_settled(seen(office.cora, id), office.id_of(id, look_alike), "Seen")
  )
  model.items.retain(it => some(it) != settled)
  compare(office, id, model, settled: settled)
}

fn play_months(plans: [Plan]) {
  play(() => {
    office = open_office("2025-01")
    var id = office.bank("2025-01"), model = Model {}
    for plan in plans {
      prepare(office, id, edit model, plan)
      compare(office, id, model)
      hand_in(office.ann, id)
      match plan.review {
        :accept => {}
        :rule => rule(office, id, edit model)
        :rule_on_carried => rule_on_carried(office, id, edit model)
        :rule_and_return => {
          var lapsing = copy model
          rule(office, id, edit lapsing)
          office.cora.send(Server.review.send_back(seen(office.cora, id), "Again"))
          hand_in(office.ann, id)
        }
        :crash => {
          kill()
          start([])
        }
      }

      office.cora.send(Server.review.accept(seen(office.cora, id)))
      model.accept()
      id.month = id.month.plus_months(1) else panic("that's in range")
      compare(office, id, model)
    }
  })
}

test "the ages that the server shows agree with a plain model" (plans: Plans) with scenarios {
  set_time_limit(2m)
  play_months(plans)
}

// Generated plans are too short to reach the end of the year.
test "they also agree when an amount comes back after twelve months, or thirteen" with scenarios {
  set_time_limit(2m)
  quiet = Plan { clears: [false; 3], adds: [], review: :accept }
  adding = Plan { ..quiet, adds: [(:deposit, 5)] }
  var plans: List<Plan> = [adding, Plan { ..quiet, clears: [true; 3] }]
  for _ in 1..each(12, 13) { plans.push(quiet) }
  play_months(plans + [adding])
}

// A quick run draws few plans, so this one has each thing that can happen to a look-alike.
test "they also agree over five busy months" with scenarios {
  set_time_limit(2m)
  (keep, first, all) = ([false; 3], [true, false, false], [true; 3])
  play_months([
    Plan { clears: keep, adds: [(:deposit, 200), (:deposit, 90), (:refund, 40)], review: :accept },
    Plan { clears: first, adds: [(:deposit, 1)], review: :rule_and_return },
    Plan { clears: keep, adds: [(:deposit, 2)], review: :crash },
    Plan { clears: all, adds: [(:deposit, 3), (:deposit, 4)], review: :rule },
    Plan { clears: keep, adds: [(:refund, 5), (:deposit, 6)], review: :accept },
  ])
}

test "they also agree when two older items are cleared beside a carried one" with scenarios {
  set_time_limit(2m)
  play_months([
    Plan {
      clears: [false; 3],
      adds: [(:deposit, 90), (:deposit, 5), (:deposit, 200)],
      review: :accept,
    },
    Plan { clears: [true, false, true], adds: [], review: each(Review.all) },
    Plan { clears: [false; 3], adds: [(:deposit, 1)], review: :accept },
  ])
}

test "they also agree when watched and newly cleared items both give way" with scenarios {
  set_time_limit(2m)
  first_cleared = each(0..3)
  play_months([
    Plan {
      clears: [false; 3],
      adds: [(:deposit, 90), (:deposit, 5), (:deposit, 200)],
      review: :accept,
    },
    Plan {
      clears: [first_cleared == 0, first_cleared == 1, first_cleared == 2],
      adds: [],
      review: :accept,
    },
    Plan { clears: [true; 3], adds: [(:deposit, 1), (:deposit, 2)], review: each(:accept, :rule) },
    Plan { clears: [false; 3], adds: [(:deposit, 3)], review: :accept },
  ])
}

test "they also agree when items are cleared in parts that look like each other" with scenarios {
  set_time_limit(2m)
  (keep, all, review) = ([false; 3], [true; 3], each(Review.all))
  play_months([
    Plan { clears: keep, adds: [(:deposit, 200), (:deposit, 90), (:half, 40)], review: :accept },
    Plan {
      clears: [true, true, false],
      payments: [:half, :quarter, :full],
      adds: [(:refund, 1)],
      review,
    },
    Plan { clears: all, payments: [:half, :quarter, :quarter], adds: [(:half, 2)], review },
    Plan {
      clears: all,
      payments: [:full, :quarter, :half],
      adds: [(:deposit, 3), (:half, 4)],
      review,
    },
    Plan { clears: keep, adds: [(:deposit, 5), (:refund, 6), (:half, 7)], review },
  ])
}

test "they also agree when whole items and rests are ticked and cleared together" with scenarios {
  set_time_limit(2m)
  (keep, all, review) = ([false; 3], [true; 3], each(Review.all))
  play_months([
    Plan { clears: keep, adds: [(:deposit, 200), (:deposit, 90), (:half, 40)], review: :accept },
    Plan { clears: [true, false, false], payments: [:half; 3], adds: [(:deposit, 1)], review },
    Plan { clears: [true, true, false], ticks: true, adds: [(:half, 2)], review },
    Plan { clears: all, ticks: true, adds: [(:deposit, 3)], review },
  ])
}
