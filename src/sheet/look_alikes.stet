// Which of a sheet's open items take on the age of a cleared one.
//
// There are four lists of cleared items here, and each is made from the one before it:
// - `marked_cleared_here` has an item or a part for each clearing on this sheet.
// - `counted_as_cleared_here` adds the original amount of each item whose last part that is.
// - `watched_before_rulings` adds those that are still watched from earlier sheets.
// - `watched_after_rulings` leaves out those that a reviewer has ruled settled.
part of sheet

fn Sheet.cleared_of(self, carried: Item) -> Cleared? {
  clearing = try @work.clearings.get(carried.id)
  Cleared { item: carried, clearing, month: @month }
}

pub fn Sheet.marked_cleared_here(self) -> List<Cleared> {
  @opening.items.filter_map(it => @cleared_of(it))
}

// This sheet clears that item or part, or else it's an original amount whose last part this clears.
spec fn Sheet.counts_as_cleared(self, it: Cleared) -> Bool {
  it.month == @month
    and @opening.items.has(it.item)
    and @work.clearings.get(it.item.id) is some(clearing)
    and (it.clearing == clearing
      or (clearing.portion is :part(_, none)
        and it.clearing == Clearing { ..clearing, portion: :all_parts }))
}

fn Sheet.counted_as_cleared_here(self) -> List<Cleared> {
  claim every it in result { @counts_as_cleared(it) }
  claim every carried in @opening.items {
    if @cleared_of(carried) is some(it) {
      result.has(it) and if it.all_parts() is some(original) { result.has(original) }
    }
  }

  item.with_original_amounts(@marked_cleared_here())
}

fn Sheet.watched_before_rulings(self) -> List<Cleared> {
  @opening.watched + @counted_as_cleared_here()
}

// The cleared items that a new one could be standing in for.
fn Sheet.watched_after_rulings(self) -> List<Cleared> { @unsettled(@watched_before_rulings()) }

// This works in place, since a sheet's cleared items are costly to copy.
fn Sheet.unsettled(self, take cleared: List<Cleared>) -> List<Cleared> {
  cleared.retain(it => not @is_settled(it))
  cleared
}

fn Sheet.is_settled(self, cleared: Cleared) -> Bool {
  @rulings.any(
    ruling => ruling.item_id == cleared.item.id and ruling.part_month == cleared.part_month()
  )
}

pub fn Sheet.ruled_on(self, id: ClearedId) -> Forerunner {
  claim (result.clearing.portion is :part(_, _)) == (id.part_month is not none)

  @watched_before_rulings()
      .first_where(it => it.item.id == id.item_id and it.part_month() == id.part_month)
      ?.as_forerunner()
    else panic("a ruling is about a cleared item")
}

// Whether a clearing passes its item's age to carried ones. A sheet that was accepted before that
// was the rule goes on showing what its reviewer saw.
pub fn Sheet.passes_ages_on(self) -> Bool { @status is not :accepted or @passed_ages_on }

// The cleared items that a carried one could be standing in for, which are only this sheet's.
fn Sheet.oldest_for_carried(self) -> Map<Money, Cleared> {
  if not @passes_ages_on() { return Map() }
  item.oldest_by_amount(@unsettled(@counted_as_cleared_here()))
}

// The carried items that stay open, each with any age that it takes on here.
pub fn Sheet.carried_items(self) -> List<Item> {
  claim result.sum(it => it.open_amount()) == @still_open().sum(it => it.open_amount())

  oldest = @oldest_for_carried()
  @still_open().map(carried => item.retraced(carried, oldest))
}

// The items that were added on this sheet, each with its forerunners.
pub fn Sheet.new_items(self) -> List<Item> {
  claim result.sum(it => it.open_amount()) == @work.added.sum(it => it.entry.amount)

  oldest = item.oldest_by_amount(@watched_after_rulings())
  @work.added.map(new => item.traced(new.id, new.entry, oldest))
}

pub fn Sheet.open_items(self) -> List<Item> { @carried_items() + @new_items() }

// By the id of each item that takes on an age on this sheet, the id of the cleared item that it's
// from. These are the look-alikes that a reviewer can rule on.
pub fn Sheet.age_sources(self) -> Map<Text, ClearedId> {
  (for_carried, for_new) = (@oldest_for_carried(), item.oldest_by_amount(@watched_after_rulings()))
  var sources = Map<Text, ClearedId>()
  for carried in @still_open() {
    if item.older_twin(carried, for_carried) is some(it) { sources[carried.id] = it.id() }
  }

  for new in @work.added {
    if for_new.get(new.entry.amount) is some(it) { sources[new.id] = it.id() }
  }

  sources
}

// A new item has this one's amount, and is at least as old.
spec fn Sheet.has_come_back(self, cleared: Cleared) -> Bool {
  any new in @new_items() {
    new.entry.amount == cleared.amount() and new.since() <= cleared.item.since()
  }
}
