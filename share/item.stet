// An item explains part of the difference between an account's books and its statement. This file
// says how much of one is open, how old it is, and which cleared item it may be standing in for.
// It's in share/ so that the page asks the same functions as the server, and needs no copy of them.
import time { Date, YearMonth }
import ../share/money { ItemAmount, Money }

// A form shows the message that follows each `where`.
pub type Description = Text
  where not it.is_blank() and it.char_count() <= 200, "Describe it in up to 200 characters."

pub type Remark = Text
  where not it.is_blank() and it.char_count() <= 1_000, "Write up to 1,000 characters here."

// What the preparer enters. The amount is positive if it makes the books higher than the statement.
pub data Entry { description: Description, amount: ItemAmount, first_date: Date }

// How much of an item cleared. A part has the item's sign, and `left` is none for the last of them.
// Nobody enters `all_parts`, which is the original amount that the last part also counts as.
pub type Portion = whole | part(amount: ItemAmount, left: ItemAmount?) | all_parts

pub data Clearing { date: Date, reason: Remark, portion: Portion = :whole }

// A part that has been cleared from an item that's still open, and what it left open.
pub data Part { amount: ItemAmount, left: ItemAmount, date: Date, reason: Remark }

// A cleared item or part of the same amount, whose age this one has taken on.
pub data Forerunner { entry: Entry, clearing: Clearing }

// An item may have come back several times, so it lists its forerunners, from the first to the
// last. Its entry keeps the amount that was accepted, whatever parts have been cleared since.
pub data Item { id: Text, entry: Entry, forerunners: List<Forerunner> = [], parts: List<Part> = [] }

// An item, as it was carried onto the sheet for `month`, of which all or a part was cleared there.
pub data Cleared { item: Item, clearing: Clearing, month: YearMonth }

// An item has one clearing on a sheet at most, so the month tells its parts apart.
pub data ClearedId { item_id: Text, part_month: YearMonth? = none }

// ## Parts

pub fn Item.open_amount(self) -> ItemAmount { @parts.last()?.left else @entry.amount }

// Whether that can be cleared from this item. All of it at once is the whole, and never a part.
pub fn Item.can_give(self, portion: Portion) -> Bool {
  open = @open_amount()
  match portion {
    :whole => @parts.is_empty()
    :part(amount, left) => amount != @entry.amount
      and (0 < amount <= open or open <= amount < 0)
      and amount + (left else 0) == open
    :all_parts => false
  }
}

// Returns the portion for an amount that was typed without its sign, if that much is open.
pub fn Item.portion_of(self, unsigned: Money) -> Portion? {
  claim if result is some(portion) { @can_give(portion) }
  claim if @is_sound() {
    (result is not none) == (0 < unsigned <= @open_amount().abs())
  }

  claim match result {
    some(:part(amount, _)) => amount.abs() == unsigned
    some(_) => @entry.amount.abs() == unsigned
    none => true
  }

  if unsigned <= 0 { return none }
  amount = try ItemAmount.of(if @entry.amount < 0 { -unsigned } else { unsigned })
  left = ItemAmount.of(@open_amount() - amount)
  portion: Portion = if amount == @entry.amount { :whole } else { :part(amount, left) }
  if @can_give(portion) { portion } else { none }
}

// What's open of the item and the parts that were cleared from it add up to the amount that was
// accepted, and all have its sign.
pub spec fn Item.is_sound(self) -> Bool {
  @open_amount() + @parts.sum(part => part.amount) == @entry.amount
    and (@open_amount() > 0) == (@entry.amount > 0)
    and (every part in @parts { (part.amount > 0) == (@entry.amount > 0) })
    and (@parts.is_empty() or @open_amount().abs() < @entry.amount.abs())
}

// Returns what stays open after a clearing, or none if nothing does.
pub fn Item.rest(self, clearing: Clearing) -> Item? {
  :part(amount, some(left)) = clearing.portion else return none
  var parts = @parts
  parts.push(Part { amount, left, date: clearing.date, reason: clearing.reason })
  Item { ..self, parts }
}

// A part counts as a cleared item of its own amount.
fn Clearing.amount_from(self, entry: Entry) -> Money {
  if @portion is :part(amount, _) { amount } else { entry.amount }
}

pub fn Cleared.amount(self) -> Money { @clearing.amount_from(@item.entry) }
pub fn Forerunner.amount(self) -> Money { @clearing.amount_from(@entry) }

// If this is the last of several parts, returns the clearing of the original amount on that day.
pub fn Cleared.all_parts(self) -> Cleared? {
  if @clearing.portion is not :part(_, none) { return none }
  Cleared { ..self, clearing: Clearing { ..@clearing, portion: :all_parts } }
}

// All that counts as cleared when these are. An original amount has no row to give up, so it comes
// first, and in a tie that leaves a row in the list by age.
pub fn with_original_amounts(take marked: List<Cleared>) -> List<Cleared> {
  marked.filter_map(it => it.all_parts()) + marked
}

pub fn Cleared.part_month(self) -> YearMonth? {
  if @clearing.portion is :part(_, _) { @month } else { none }
}

pub fn Cleared.id(self) -> ClearedId { ClearedId { item_id: @item.id, part_month: @part_month() } }

// Each part is watched by itself, so none needs a copy of those before it.
pub fn Cleared.as_watched(self) -> Cleared { Cleared { ..self, item: Item { ..@item, parts: [] } } }

pub proof fn watching_loses_nothing(cleared: Cleared) {
  claim cleared.as_watched().amount() == cleared.amount()
  claim cleared.as_watched().item.since() == cleared.item.since()
  claim cleared.as_watched().id() == cleared.id() and cleared.as_watched().month == cleared.month
}

fn Item.has_had_cleared(self, earlier: Forerunner) -> Bool {
  Clearing { date, reason, portion } = earlier.clearing
  portion is :part(amount, some(left))
    and earlier.entry == @entry
    and @parts.has(Part { amount, left, date, reason })
}

// ## Ages

// The day that the item's combined age is counted from.
pub fn Item.since(self) -> Date {
  claim result <= @entry.first_date
  claim every earlier in @forerunners { result <= earlier.entry.first_date }
  claim result == @entry.first_date
    or any earlier in @forerunners { result == earlier.entry.first_date }

  oldest = @forerunners.min_by(earlier => earlier.entry.first_date) else return @entry.first_date
  if oldest.entry.first_date < @entry.first_date {
    oldest.entry.first_date
  } else {
    @entry.first_date
  }
}

// This is the same item, with the same original amount and first date, and it's no younger.
pub spec fn Item.continues(self, was: Item) -> Bool {
  @id == was.id and @entry == was.entry and @since() <= was.since()
}

// Returns the oldest cleared item of each amount, or the first of those that tie. Taking the oldest
// means that a younger decoy can't make an old problem look young.
pub fn oldest_by_amount(take candidates: List<Cleared>) -> Map<Money, Cleared> {
  claim every amount, found in result { (old candidates).has(found) and found.amount() == amount }

  claim every it in old candidates {
    result.get(it.amount()) is some(found) and found.item.since() <= it.item.since()
  }

  spec all = candidates
  var oldest = Map<Money, Cleared>()
  for at, it in take candidates {
    // Each one that's kept is a candidate, and none so far of its amount is older.
    invariant every amount, found in oldest { all.has(found) and found.amount() == amount }
    invariant every passed in all[..at] {
      oldest.get(passed.amount()) is some(found) and found.item.since() <= passed.item.since()
    }

    amount = it.amount()
    if oldest.get(amount) is some(found) and found.item.since() <= it.item.since() { continue }
    oldest[amount] = it
  }

  oldest
}

pub fn Cleared.as_forerunner(self) -> Forerunner {
  Forerunner { entry: @item.entry, clearing: @clearing }
}

// The forerunners that a cleared item passes on, which end with itself.
pub fn Cleared.history(self) -> List<Forerunner> { @history_without(_ => false) }

fn Cleared.history_without(self, is_left_out: fn(Forerunner) -> Bool) -> List<Forerunner> {
  var forerunners = @item.forerunners.filter(it => not is_left_out(it))
  forerunners.push(@as_forerunner())
  forerunners
}

// Makes a new item, which takes on the history of the cleared one of its amount, if there's one.
pub fn traced(id: Str, entry: Entry, oldest: Map<Money, Cleared>) -> Item {
  claim result.id == id and identical(result.entry, entry) and result.parts.is_empty()
  claim result.forerunners.is_empty() == not oldest.has(entry.amount)

  // Clearing an item and entering it again never makes it younger.
  claim if oldest.get(entry.amount) is some(it) { result.since() <= it.item.since() }

  earlier = oldest.get(entry.amount) else return Item { id, entry }
  Item { id, entry, forerunners: earlier.history() }
}

// Returns the cleared item whose age a carried one takes on, which has to be older than it. Its own
// part never is, since that has the age that it was carried in with.
pub fn older_twin(carried: Item, oldest: Map<Money, Cleared>) -> read Cleared? {
  from oldest

  earlier = try oldest.get(carried.open_amount())
  if earlier.item.since() < carried.since() { earlier } else { none }
}

// Gives a carried item the history of its older twin, if it has one, ahead of its own.
pub fn retraced(take carried: Item, oldest: Map<Money, Cleared>) -> Item {
  claim result.id == old carried.id and identical(result.entry, old carried.entry)
  claim identical(result.parts, old carried.parts)
    and result.open_amount() == (old carried).open_amount()
  claim if oldest.get(result.open_amount()) is some(it)
      and it.item.since() < (old carried).since() {
    result.since() == it.item.since() and not result.forerunners.is_empty()
  } else {
    identical(result, old carried)
  }

  earlier = older_twin(carried, oldest) else return carried

  // The twin may once have taken on the age of this item's own part.
  var forerunners = earlier.history_without(it => carried.has_had_cleared(it))

  // The two may share forerunners, and repeating those could double a history again and again.
  own = carried.forerunners.filter(it => not forerunners.has(it))
  forerunners.append(own)
  Item { ..carried, forerunners }
}
