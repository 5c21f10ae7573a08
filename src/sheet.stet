// One account's check for one month: what it adds up to, and what it passes on to the next month.
import time { Date, YearMonth }
import server/backend_uploads { SavedFile }
import ../share/money { Balance, Money }
import ./item
import ./item { Cleared, ClearedId, Clearing, Entry, Forerunner, Item, Portion, Remark }

// For how many more sheets a cleared item is compared with the new ones.
const months_watched = 12

pub data SheetId { account_id: Text, month: YearMonth }

pub type Status = draft | returned | handed_in | accepted

pub fn Status.is_editable(self) -> Bool {
  claim result == (self != :handed_in and self != :accepted)

  self is :draft | :returned
}

// What a sheet takes over from the month before. `watched` has the items and parts that were
// cleared in the last year, and haven't come back or been ruled settled.
pub data Opening { items: List<Item> = [], watched: List<Cleared> = [] }

pub data Balances { books: Balance, statement: Balance }
pub data NewItem { id: Text, entry: Entry }
pub data Attachment { id: Text, file: SavedFile }

// All that a preparer can change. The carried items aren't in here, so no edit can reach them.
pub data Work {
  balances: Balances? = none,
  added: List<NewItem> = [],
  clearings: Map<Text, Clearing> = Map(),  // by the carried item's id
  notes: Map<Text, Remark> = Map(),        // by the carried item's id
  files: List<Attachment> = [],
}

// A reviewer's finding that a cleared item really was settled, so its look-alike is a coincidence.
// If it's about one part of the item, `part_month` is the month of the sheet that cleared that.
pub data Ruling { item_id: Text, reviewer_id: Text, reason: Remark, part_month: YearMonth? = none }

pub fn Ruling.cleared_id(self) -> ClearedId {
  ClearedId { item_id: @item_id, part_month: @part_month }
}

// `revision` goes up with each change, so that a decision can name the version that it's about.
pub data Sheet {
  month: YearMonth,
  opening: Opening = Opening {},
  work: Work = Work {},
  status: Status = :draft,
  preparer_ids: List<Text> = [],
  rulings: List<Ruling> = [],
  revision: Int = 0,
  // Accepting sets this, so it's missing where a release from before `passes_ages_on` did that.
  passed_ages_on: Bool = false,
}

pub fn Sheet.preparers_with(self, user_id: Str) -> List<Text> {
  var ids = @preparer_ids
  if not ids.has(user_id) { ids.push(user_id) }
  ids
}

pub fn Opening.item(self, id: Str) -> read Item? { @items.first_where(it => it.id == id) }

pub fn Opening.can_give(self, item_id: Str, portion: Portion) -> Bool {
  @item(item_id) is some(carried) and carried.can_give(portion)
}

// ## The sums

pub fn Sheet.difference(self) -> Money? {
  @work.balances.map(balances => balances.books - balances.statement)
}

// Returns what this sheet leaves open of a carried item, or none if it clears all of it.
fn Sheet.rest_of(self, carried: Item) -> Item? {
  claim (result?.open_amount() else 0) == left_open(carried, @work.clearings)
  claim if result is some(rest) { rest.continues(carried) }

  carried.rest(@work.clearings.get(carried.id) else return carried)
}

pub fn Sheet.still_open(self) -> List<Item> {
  claim result.sum(it => it.open_amount())
    == @opening.items.sum(it => left_open(it, @work.clearings))

  rests = @opening.items.filter_map(it => @rest_of(it))
  proof rests_add_up(self, @opening.items)
  rests
}

proof fn rests_add_up(sheet: Sheet, items: [Item]) {
  require every it in items { sheet.rest_of(it) returns _ }

  claim items.filter_map(it => sheet.rest_of(it)).sum(it => it.open_amount())
    == items.sum(it => left_open(it, sheet.work.clearings))

  if items.size > 0 { rests_add_up(sheet, items[..items.size - 1]) }
}

pub fn Sheet.open_total(self) -> Money {
  @still_open().sum(carried => carried.open_amount()) + @work.added.sum(new => new.entry.amount)
}

// How much of a carried item is open after these clearings. The claims use this and not `rest_of`,
// so that a slip in one shows up against the other.
spec fn left_open(carried: Item, clearings: Map<Text, Clearing>) -> Money {
  clearing = clearings.get(carried.id) else return carried.open_amount()
  if clearing.portion is :part(_, some(left)) { left } else { 0 }
}

spec fn Sheet.keeps_open(self, carried: Item) -> Bool { left_open(carried, @work.clearings) != 0 }

spec fn amount_cleared(carried: Item, clearing: Clearing) -> Money {
  if clearing.portion is :part(amount, _) { amount } else { carried.entry.amount }
}

// This sheet clears that amount of a carried item, which may be all of it.
spec fn Sheet.clears(self, carried: Item, amount: Money) -> Bool {
  @work.clearings.get(carried.id) is some(clearing) and amount == amount_cleared(carried, clearing)
}

// The part of the difference that no item explains. It's none until the balances are entered.
pub fn Sheet.unexplained(self) -> Money? { (try @difference()) - @open_total() }

pub fn Sheet.adds_up(self) -> Bool {
  // The rules and the code both call this, so only this claim would notice a mistake in it.
  claim result
    == (@work.balances is some(balances)
      and balances.books - balances.statement
        == @opening.items.sum(it => left_open(it, @work.clearings))
          + @work.added.sum(it => it.entry.amount))

  @unexplained() == some(0)
}

// Returns why the sheet can't be handed in yet, or none if it can.
pub fn Sheet.obstacle(self, today: Date) -> Str? {
  claim (result is none) == (@adds_up() and today >= @month.last_day())

  if @work.balances is none {
    return "Enter the two balances before you hand this sheet in."
  }

  if not @adds_up() { return "The open items don't add up to the difference yet." }
  if today < @month.last_day() {
    return "This sheet can be handed in from the month's last day."
  }

  none
}

pub fn Sheet.has_items(self) -> Bool {
  claim result == (@opening.items.size + @work.added.size > 0)

  not @opening.items.is_empty() or not @work.added.is_empty()
}

// ## Look-alikes

fn Sheet.cleared_of(self, carried: Item) -> Cleared? {
  clearing = try @work.clearings.get(carried.id)
  Cleared { item: carried, clearing, month: @month }
}

// The rows of this month's cleared items.
pub fn Sheet.marked_cleared(self) -> List<Cleared> {
  @opening.items.filter_map(it => @cleared_of(it))
}

// This sheet clears that item or part, or else it's an original amount whose last part this clears.
spec fn Sheet.counts_as_cleared(self, it: Cleared) -> Bool {
  it.month == @month
    and @opening.items.has(it.item)
    and @work.clearings.get(it.item.id) is some(clearing)
    and (it.clearing == clearing
      or (clearing.portion is :part(_, none)
        and it.clearing == Clearing { ..clearing, portion: :all_parts }))
}

// All that counts as cleared here. An original amount has no row to give up, so it comes first, and
// in a tie that leaves a row in the list by age.
fn Sheet.newly_cleared(self) -> List<Cleared> {
  claim every it in result { @counts_as_cleared(it) }
  claim every carried in @opening.items {
    if @cleared_of(carried) is some(it) {
      result.has(it) and if it.all_parts() is some(original) { result.has(original) }
    }
  }

  marked = @marked_cleared()
  marked.filter_map(it => it.all_parts()) + marked
}

// Every item that was cleared on this sheet or is still watched from an earlier one.
pub fn Sheet.cleared(self) -> List<Cleared> { @opening.watched + @newly_cleared() }

pub fn Sheet.ruled_on(self, id: ClearedId) -> Forerunner {
  claim (result.clearing.portion is :part(_, _)) == (id.part_month is not none)

  @cleared()
      .first_where(it => it.item.id == id.item_id and it.part_month() == id.part_month)
      ?.as_forerunner()
    else panic("a ruling is about a cleared item")
}

// The cleared items that a new one could be standing in for.
pub fn Sheet.suspects(self) -> List<Cleared> { @unsettled(@cleared()) }

// This works in place, since a sheet's cleared items are costly to copy.
fn Sheet.unsettled(self, take cleared: List<Cleared>) -> List<Cleared> {
  cleared.retain(it => not @is_settled(it))
  cleared
}

fn Sheet.is_settled(self, cleared: Cleared) -> Bool {
  @rulings.any(
    ruling => ruling.item_id == cleared.item.id and ruling.part_month == cleared.part_month()
  )
}

// Whether a clearing passes its item's age to carried ones. A sheet that was accepted before that
// was the rule goes on showing what its reviewer saw.
pub fn Sheet.passes_ages_on(self) -> Bool { @status is not :accepted or @passed_ages_on }

// The cleared items that a carried one could be standing in for, which are only this sheet's.
fn Sheet.oldest_newly_cleared(self) -> Map<Money, Cleared> {
  if not @passes_ages_on() { return Map() }
  item.oldest_by_amount(@unsettled(@newly_cleared()))
}

// The carried items that stay open, each with any age that it takes on here.
pub fn Sheet.carried_items(self) -> List<Item> {
  claim result.sum(it => it.open_amount()) == @still_open().sum(it => it.open_amount())

  oldest = @oldest_newly_cleared()
  @still_open().map(carried => item.retraced(carried, oldest))
}

// The items that were added on this sheet, each with its forerunners.
pub fn Sheet.new_items(self) -> List<Item> {
  claim result.sum(it => it.open_amount()) == @work.added.sum(it => it.entry.amount)

  oldest = item.oldest_by_amount(@suspects())
  @work.added.map(new => item.traced(new.id, new.entry, oldest))
}

// By the id of each item that takes on an age on this sheet, the id of the cleared item that it's
// from. These are the look-alikes that a reviewer can rule on.
pub fn Sheet.age_sources(self) -> Map<Text, ClearedId> {
  (for_carried, for_new) = (@oldest_newly_cleared(), item.oldest_by_amount(@suspects()))
  var sources = Map<Text, ClearedId>()
  for carried in @still_open() {
    if item.older_twin(carried, for_carried) is some(it) { sources[carried.id] = it.id() }
  }

  for new in @work.added {
    if for_new.get(new.entry.amount) is some(it) { sources[new.id] = it.id() }
  }

  sources
}

// A new item has this one's amount, and is at least as old.
spec fn Sheet.has_come_back(self, cleared: Cleared) -> Bool {
  any new in @new_items() {
    new.entry.amount == cleared.amount() and new.since() <= cleared.item.since()
  }
}

// The cleared items that a new one has been matched with.
pub fn Sheet.matched_items(self) -> List<Cleared> {
  claim every matched in result { @has_come_back(matched) }

  oldest = item.oldest_by_amount(@suspects())
  @work.added.filter_map(new => oldest.get(new.entry.amount))
}

// The cleared items whose places new ones take. Each new item takes one, and the oldest go first.
fn Sheet.replaced_items(self) -> List<Cleared> {
  claim every it in result { @has_come_back(it) }

  var suspects = @suspects(), replaced = List<Cleared>()
  var unplaced = @work.added.map(new => new.entry.amount)
  suspects.sort_by(it => it.item.since())
  for cleared in suspects {
    invariant every amount in unplaced {
      any new in @work.added { new.entry.amount == amount }
    }

    invariant every it in replaced { @has_come_back(it) }

    _ = unplaced.swap_remove(unplaced.find(cleared.amount()) else continue)
    replaced.push(cleared)
  }

  replaced
}

// A row of the list by age. Its amount is what's open of the item, or else what's marked cleared.
pub data Outstanding { item: Item, amount: Money, is_marked_cleared: Bool }

fn open_row(item: Item) -> Outstanding {
  Outstanding { item, amount: item.open_amount(), is_marked_cleared: false }
}

fn cleared_row(cleared: Cleared) -> Outstanding {
  Outstanding { item: cleared.item, amount: cleared.amount(), is_marked_cleared: true }
}

// What counts as open until this sheet is accepted. An item or a part that's only marked cleared is
// still among it, unless a new item takes its place, which would count its amount twice.
pub fn Sheet.outstanding(self) -> List<Outstanding> {
  // Nothing that a preparer does can take an old amount off this list, or make it younger.
  claim every carried in @opening.items {
    if @work.clearings.get(carried.id) is some(clearing) {
      any listed in result {
        listed.amount == amount_cleared(carried, clearing)
          and listed.item.since() <= carried.since()
      }
    }
  }

  // What isn't marked cleared is there itself, even beside an older item of its amount.
  claim every carried in @opening.items {
    if @keeps_open(carried) {
      any listed in result {
        listed.item.continues(carried) and listed.amount == left_open(carried, @work.clearings)
      }
    }
  }

  // It has the age that the sheet gives it.
  claim every carried in @carried_items() { result.has(open_row(carried)) }

  // Each new item is there, and nothing is that isn't new or carried.
  claim every new in @work.added {
    any listed in result {
      listed.item.id == new.id
        and listed.item.entry == new.entry
        and listed.amount == new.entry.amount
    }
  }

  claim every listed in result {
    if listed.is_marked_cleared {
      @opening.items.has(listed.item) and @clears(listed.item, listed.amount)
    } else {
      @open_items().has(listed.item) and listed.amount == listed.item.open_amount()
    }
  }

  (replaced, oldest) = (@replaced_items(), @oldest_newly_cleared())
  carried_on = @opening.items.flat_map(carried => @carried_rows(carried, replaced, oldest))

  // Each carried item's rows are in the joined list, which has no others.
  prove every it in @opening.items {
    every row in @carried_rows(it, replaced, oldest) { carried_on.has(row) }
  }

  prove every it in @opening.items {
    if @rest_of(it) is some(rest) { carried_on.has(open_row(item.retraced(rest, oldest))) }
  }

  prove every rest in @still_open() { carried_on.has(open_row(item.retraced(rest, oldest))) }
  prove every rest in @still_open() { @carried_items().has(item.retraced(rest, oldest)) }
  prove every row in carried_on {
    if row.is_marked_cleared {
      @opening.items.has(row.item) and @clears(row.item, row.amount)
    } else {
      @carried_items().has(row.item) and row.amount == row.item.open_amount()
    }
  }

  rows = carried_on + @new_items().map(new => open_row(new))
  prove every it in @opening.items {
    every row in @carried_rows(it, replaced, oldest) { rows.has(row) }
  }

  prove every new in @new_items() { rows.has(open_row(new)) }
  prove every it in replaced {
    any row in rows {
      row.amount == it.amount() and row.item.since() <= it.item.since()
    }
  }

  rows
}

fn Sheet.carried_rows(
  self,
  carried: Item,
  replaced: [Cleared],
  oldest: Map<Money, Cleared>,
) -> List<Outstanding> {
  claim if @rest_of(carried) is some(rest) { result.has(open_row(item.retraced(rest, oldest))) }
  claim if @cleared_of(carried) is some(it) { replaced.has(it) or result.has(cleared_row(it)) }
  claim every row in result {
    if row.is_marked_cleared {
      @cleared_of(carried) is some(it) and row == cleared_row(it)
    } else {
      @rest_of(carried) is some(rest) and row == open_row(item.retraced(rest, oldest))
    }
  }

  var rows = List<Outstanding>()
  if @rest_of(carried) is some(rest) { rows.push(open_row(item.retraced(rest, oldest))) }
  if @cleared_of(carried) is some(it) and not replaced.has(it) { rows.push(cleared_row(it)) }
  rows
}

// ## The next month

pub fn Sheet.open_items(self) -> List<Item> { @carried_items() + @new_items() }

// What the next month's sheet opens with.
pub fn Sheet.closing(self) -> Opening {
  // No item is lost, changed or made younger on the way, and just what was cleared comes off it.
  claim every carried in @opening.items {
    if @keeps_open(carried) {
      any kept in result.items {
        kept.continues(carried) and kept.open_amount() == left_open(carried, @work.clearings)
      }
    }
  }

  claim every new in @work.added {
    any kept in result.items { kept.id == new.id and kept.entry == new.entry }
  }

  claim result.items.sum(it => it.open_amount()) == @open_total()

  // A cleared item is watched for a year, unless it has been ruled settled or has come back.
  claim every it in @suspects() {
    if it.month.months_until(@month) < 12 {
      result.watched.has(it.as_watched()) or @matched_items().has(it)
    }
  }

  // A matched item is no longer watched, since its look-alike now carries its age.
  matched = @matched_items()
  watched = @suspects().filter(cleared => {
    not matched.has(cleared) and cleared.month.months_until(@month) < months_watched
  })

  Opening { items: @open_items(), watched: watched.map(it => it.as_watched()) }
}

// What carries forward is the open items that the sheet showed, and no others.
pub proof fn only_open_items_carry(sheet: Sheet) {
  claim sheet.closing().items == sheet.open_items()
  claim sheet.closing().items.size
    == sheet.opening.items.count(it => sheet.keeps_open(it)) + sheet.work.added.size
}

// Clearing in parts loses no cent, makes up none and turns no sign. Each new clearing meets the
// second condition by `State.rules`, and a first sheet has no items, so this holds month by month.
pub proof fn parts_add_up(sheet: Sheet) {
  require every carried in sheet.opening.items { carried.is_sound() }
  require every carried in sheet.opening.items {
    if sheet.work.clearings.get(carried.id) is some(it) { carried.can_give(it.portion) }
  }

  claim every kept in sheet.closing().items { kept.is_sound() }
  claim every carried in sheet.opening.items {
    if sheet.work.clearings.get(carried.id) is some(clearing) {
      (before, now) = (carried.parts.sum(it => it.amount), amount_cleared(carried, clearing))
      (now > 0) == (carried.entry.amount > 0)
        and before + now + left_open(carried, sheet.work.clearings) == carried.entry.amount
    }
  }

  prove every carried in sheet.opening.items {
    if sheet.rest_of(carried) is some(rest) { rest.is_sound() }
  }

  prove every rest in sheet.still_open() { rest.is_sound() }
  prove every kept in sheet.carried_items() { kept.is_sound() }
  prove every new in sheet.new_items() { new.is_sound() }
}

// Nobody has ruled on the part of an item that this month cleared, or with no month, on all of it.
spec fn Sheet.has_no_ruling(self, item_id: Text, part_month: YearMonth?) -> Bool {
  every ruling in @rulings { ruling.item_id != item_id or ruling.part_month != part_month }
}

// This sheet clears that amount of a carried item, or the last of its parts if that's its original
// amount, and nobody has ruled on that. A ruling on another of its parts makes no difference.
spec fn Sheet.passes_on(self, carried: Item, amount: Money) -> Bool {
  clearing = @work.clearings.get(carried.id) else return false
  (clearing.portion is :part(part, _) and amount == part and @has_no_ruling(carried.id, @month))
    or (not @keeps_open(carried)
      and amount == carried.entry.amount
      and @has_no_ruling(carried.id, none))
}

proof fn passing_on_makes_a_suspect(sheet: Sheet, carried: Item, amount: Money) {
  require sheet.opening.items.has(carried) and sheet.passes_on(carried, amount)

  claim any it in sheet.newly_cleared() {
    it.item == carried and it.amount() == amount and not sheet.is_settled(it)
  }
}

// An old problem can't pass as a new one. If an item or a part is cleared and one of the same
// amount is added, next month's sheet has that as at least as old as the first, unless a reviewer
// has ruled on it.
pub proof fn age_survives_clearing(sheet: Sheet, old_item: Item, new: NewItem) {
  require sheet.opening.items.has(old_item) and sheet.passes_on(old_item, new.entry.amount)
  require sheet.work.added.has(new)

  claim any kept in sheet.closing().items {
    kept.id == new.id and not kept.forerunners.is_empty() and kept.since() <= old_item.since()
  }

  passing_on_makes_a_suspect(sheet, old_item, new.entry.amount)
  prove any it in sheet.suspects() { it.item == old_item and it.amount() == new.entry.amount }
}

// Whichever was entered first, a clearing leaves nothing of its amount open at a younger age.
pub proof fn nothing_younger_stays_open(sheet: Sheet, old_item: Item, amount: Money) {
  require sheet.status is not :accepted or sheet.passed_ages_on
  require sheet.opening.items.has(old_item) and sheet.passes_on(old_item, amount)

  claim every open in sheet.open_items() {
    if open.open_amount() == amount { open.since() <= old_item.since() }
  }

  passing_on_makes_a_suspect(sheet, old_item, amount)
  prove sheet.oldest_newly_cleared().get(amount) is some(it) and it.item.since() <= old_item.since()
  prove item.oldest_by_amount(sheet.suspects()).get(amount) is some(it)
    and it.item.since() <= old_item.since()
  prove every open in sheet.carried_items() {
    if open.open_amount() == amount { open.since() <= old_item.since() }
  }

  prove every open in sheet.new_items() {
    if open.open_amount() == amount { open.since() <= old_item.since() }
  }
}

// A new item also takes on the age of one that was cleared on an earlier sheet, and is still
// watched.
pub proof fn age_survives_a_gap(sheet: Sheet, earlier: Cleared, new: NewItem) {
  require sheet.opening.watched.has(earlier)
  require sheet.work.added.has(new) and new.entry.amount == earlier.amount()
  require sheet.has_no_ruling(earlier.item.id, earlier.part_month())

  claim any kept in sheet.closing().items {
    kept.id == new.id and not kept.forerunners.is_empty() and kept.since() <= earlier.item.since()
  }
}

// A clearing is remembered from its own sheet, and for the twelve after it. Until a reviewer rules
// on the item, it's either still watched, or an open one of its amount is at least as old.
pub proof fn clearing_is_remembered(sheet: Sheet, earlier: Cleared) {
  require if earlier.month == sheet.month {
    sheet.counts_as_cleared(earlier)
  } else {
    sheet.opening.watched.has(earlier) and earlier.month.months_until(sheet.month) < 12
  }

  require sheet.has_no_ruling(earlier.item.id, earlier.part_month())

  claim sheet.closing().watched.has(earlier.as_watched()) or any kept in sheet.closing().items {
    kept.open_amount() == earlier.amount() and kept.since() <= earlier.item.since()
  }

  prove sheet.suspects().has(earlier)
}

// An honest new item isn't pointed out, and is no older than its own first date.
pub proof fn new_amount_is_left_alone(sheet: Sheet, new: NewItem) {
  require sheet.work.added.has(new)
  require every it in sheet.opening.watched { it.amount() != new.entry.amount }
  require every it in sheet.opening.items { not sheet.passes_on(it, new.entry.amount) }

  claim any kept in sheet.closing().items {
    kept.id == new.id and kept.entry == new.entry and kept.forerunners.is_empty()
  }

  prove every it in sheet.suspects() { it.amount() != new.entry.amount }
  prove not item.oldest_by_amount(sheet.suspects()).has(new.entry.amount)
}

// What's open of a carried item is as it came, unless this sheet clears an older one of that amount
// with no ruling. So it's never the look-alike of its own part, which is just as old.
pub proof fn carried_item_is_left_alone(sheet: Sheet, carried: Item, rest: Item) {
  require sheet.opening.items.has(carried) and sheet.rest_of(carried) == rest
  require every it in sheet.opening.items {
    if sheet.passes_on(it, rest.open_amount()) { carried.since() <= it.since() }
  }

  claim sheet.closing().items.has(rest) and rest.forerunners == carried.forerunners
  claim sheet.work.clearings.has(carried.id) or rest == carried

  prove every it in sheet.newly_cleared() {
    sheet.opening.items.has(it.item)
      and (sheet.is_settled(it) or sheet.passes_on(it.item, it.amount()))
  }

  prove if sheet.oldest_newly_cleared().get(rest.open_amount()) is some(it) {
    sheet.newly_cleared().has(it) and not sheet.is_settled(it) and rest.since() <= it.item.since()
  }

  prove item.retraced(rest, sheet.oldest_newly_cleared()) == rest
  prove sheet.carried_items().has(rest)
}

// No carried item takes on an age on a sheet that an earlier release accepted. That only cleared
// whole items.
pub proof fn earlier_acceptances_stand(sheet: Sheet) {
  require sheet.status is :accepted and not sheet.passed_ages_on
  require every _, clearing in sheet.work.clearings { clearing.portion is :whole }

  claim sheet.carried_items()
    == sheet.opening.items.filter(it => not sheet.work.clearings.has(it.id))
}
