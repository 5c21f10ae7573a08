// What a sheet's open items add up to, and whether it can be handed in.
part of sheet

pub fn Sheet.difference(self) -> Money? {
  @work.balances.map(balances => balances.books - balances.statement)
}

// Returns what this sheet leaves open of a carried item, or none if it clears all of it.
fn Sheet.rest_of(self, carried: Item) -> Item? {
  claim (result?.open_amount() else 0) == left_open(carried, @work.clearings)
  claim if result is some(rest) { rest.continues(carried) }

  carried.rest(@work.clearings.get(carried.id) else return carried)
}

pub fn Sheet.still_open(self) -> List<Item> {
  claim result.sum(it => it.open_amount())
    == @opening.items.sum(it => left_open(it, @work.clearings))

  rests = @opening.items.filter_map(it => @rest_of(it))
  proof rests_add_up(self, @opening.items)
  rests
}

proof fn rests_add_up(sheet: Sheet, items: [Item]) {
  require every it in items { sheet.rest_of(it) returns _ }

  claim items.filter_map(it => sheet.rest_of(it)).sum(it => it.open_amount())
    == items.sum(it => left_open(it, sheet.work.clearings))

  if items.size > 0 { rests_add_up(sheet, items[..items.size - 1]) }
}

pub fn Sheet.open_total(self) -> Money {
  @still_open().sum(carried => carried.open_amount()) + @work.added.sum(new => new.entry.amount)
}

// How much of a carried item is open after these clearings. The claims use this and not `rest_of`,
// so that a slip in one shows up against the other.
spec fn left_open(carried: Item, clearings: Map<Text, Clearing>) -> Money {
  clearing = clearings.get(carried.id) else return carried.open_amount()
  if clearing.portion is :part(_, some(left)) { left } else { 0 }
}

spec fn Sheet.keeps_open(self, carried: Item) -> Bool { left_open(carried, @work.clearings) != 0 }

spec fn amount_cleared(carried: Item, clearing: Clearing) -> Money {
  if clearing.portion is :part(amount, _) { amount } else { carried.entry.amount }
}

// This sheet clears that amount of a carried item, which may be all of it.
spec fn Sheet.clears(self, carried: Item, amount: Money) -> Bool {
  @work.clearings.get(carried.id) is some(clearing) and amount == amount_cleared(carried, clearing)
}

// The part of the difference that no item explains. It's none until the balances are entered.
pub fn Sheet.unexplained(self) -> Money? { (try @difference()) - @open_total() }

pub fn Sheet.adds_up(self) -> Bool {
  // The rules and the code both call this, so only this claim would notice a mistake in it.
  claim result
    == (@work.balances is some(balances)
      and balances.books - balances.statement
        == @opening.items.sum(it => left_open(it, @work.clearings))
          + @work.added.sum(it => it.entry.amount))

  @unexplained() == some(0)
}

// Returns why the sheet can't be handed in yet, or none if it can.
pub fn Sheet.obstacle(self, today: Date) -> Str? {
  claim (result is none) == (@adds_up() and today >= @month.last_day())

  if @work.balances is none {
    return "Enter the two balances before you hand this sheet in."
  }

  if not @adds_up() { return "The open items don't add up to the difference yet." }
  if today < @month.last_day() {
    return "This sheet can be handed in from the month's last day."
  }

  none
}

pub fn Sheet.has_items(self) -> Bool {
  claim result == (@opening.items.size + @work.added.size > 0)

  not @opening.items.is_empty() or not @work.added.is_empty()
}
