// Proves what happens to items, parts and ages from one month to the next. Nothing calls this code.
// It's a part of sheet.stet, since its steps name that module's private functions.
part of sheet

// What carries forward is the open items that the sheet showed, and no others.
pub proof fn only_open_items_carry(sheet: Sheet) {
  claim sheet.closing().items == sheet.open_items()
  claim sheet.closing().items.size
    == sheet.opening.items.count(it => sheet.keeps_open(it)) + sheet.work.added.size
}

// Clearing in parts loses no cent, makes up none and turns no sign. Each new clearing meets the
// second condition by `State.rules`, and a first sheet has no items, so this holds month by month.
pub proof fn parts_add_up(sheet: Sheet) {
  require every carried in sheet.opening.items { carried.is_sound() }
  require every carried in sheet.opening.items {
    if sheet.work.clearings.get(carried.id) is some(it) { carried.can_give(it.portion) }
  }

  claim every kept in sheet.closing().items { kept.is_sound() }
  claim every carried in sheet.opening.items {
    if sheet.work.clearings.get(carried.id) is some(clearing) {
      (before, now) = (carried.parts.sum(it => it.amount), amount_cleared(carried, clearing))
      (now > 0) == (carried.entry.amount > 0)
        and before + now + left_open(carried, sheet.work.clearings) == carried.entry.amount
    }
  }

  prove every carried in sheet.opening.items {
    if sheet.rest_of(carried) is some(rest) { rest.is_sound() }
  }

  prove every rest in sheet.still_open() { rest.is_sound() }
  prove every kept in sheet.carried_items() { kept.is_sound() }
  prove every new in sheet.new_items() { new.is_sound() }
}

// Nobody has ruled on the part of an item that this month cleared, or with no month, on all of it.
spec fn Sheet.has_no_ruling(self, item_id: Text, part_month: YearMonth?) -> Bool {
  every ruling in @rulings { ruling.item_id != item_id or ruling.part_month != part_month }
}

// This sheet clears that amount of a carried item, or the last of its parts if that's its original
// amount, and nobody has ruled on that. A ruling on another of its parts makes no difference.
spec fn Sheet.passes_on(self, carried: Item, amount: Money) -> Bool {
  clearing = @work.clearings.get(carried.id) else return false
  (clearing.portion is :part(part, _) and amount == part and @has_no_ruling(carried.id, @month))
    or (not @keeps_open(carried)
      and amount == carried.entry.amount
      and @has_no_ruling(carried.id, none))
}

proof fn what_passes_on_is_watched(sheet: Sheet, carried: Item, amount: Money) {
  require sheet.opening.items.has(carried) and sheet.passes_on(carried, amount)

  claim any it in sheet.counted_as_cleared_here() {
    it.item == carried and it.amount() == amount and not sheet.is_settled(it)
  }
}

// An old problem can't pass as a new one. If an item or a part is cleared and one of the same
// amount is added, next month's sheet has that as at least as old as the first, unless a reviewer
// has ruled on it.
pub proof fn age_survives_clearing(sheet: Sheet, old_item: Item, new: NewItem) {
  require sheet.opening.items.has(old_item) and sheet.passes_on(old_item, new.entry.amount)
  require sheet.work.added.has(new)

  claim any kept in sheet.closing().items {
    kept.id == new.id and not kept.forerunners.is_empty() and kept.since() <= old_item.since()
  }

  what_passes_on_is_watched(sheet, old_item, new.entry.amount)
  prove any it in sheet.watched_after_rulings() {
    it.item == old_item and it.amount() == new.entry.amount
  }
}

// Whichever was entered first, a clearing leaves nothing of its amount open at a younger age.
pub proof fn nothing_younger_stays_open(sheet: Sheet, old_item: Item, amount: Money) {
  require sheet.status is not :accepted or sheet.passed_ages_on
  require sheet.opening.items.has(old_item) and sheet.passes_on(old_item, amount)

  claim every open in sheet.open_items() {
    if open.open_amount() == amount { open.since() <= old_item.since() }
  }

  what_passes_on_is_watched(sheet, old_item, amount)
  prove sheet.oldest_for_carried().get(amount) is some(it) and it.item.since() <= old_item.since()
  prove item.oldest_by_amount(sheet.watched_after_rulings()).get(amount) is some(it)
    and it.item.since() <= old_item.since()
  prove every open in sheet.carried_items() {
    if open.open_amount() == amount { open.since() <= old_item.since() }
  }

  prove every open in sheet.new_items() {
    if open.open_amount() == amount { open.since() <= old_item.since() }
  }
}

// A new item also takes on the age of one that was cleared on an earlier sheet, and is still
// watched.
pub proof fn age_survives_a_gap(sheet: Sheet, earlier: Cleared, new: NewItem) {
  require sheet.opening.watched.has(earlier)
  require sheet.work.added.has(new) and new.entry.amount == earlier.amount()
  require sheet.has_no_ruling(earlier.item.id, earlier.part_month())

  claim any kept in sheet.closing().items {
    kept.id == new.id and not kept.forerunners.is_empty() and kept.since() <= earlier.item.since()
  }
}

// A clearing is remembered from its own sheet, and for the twelve after it. Until a reviewer rules
// on the item, it's either still watched, or an open one of its amount is at least as old.
pub proof fn clearing_is_remembered(sheet: Sheet, earlier: Cleared) {
  require if earlier.month == sheet.month {
    sheet.counts_as_cleared(earlier)
  } else {
    sheet.opening.watched.has(earlier) and earlier.month.months_until(sheet.month) < 12
  }

  require sheet.has_no_ruling(earlier.item.id, earlier.part_month())

  claim sheet.closing().watched.has(earlier.as_watched()) or any kept in sheet.closing().items {
    kept.open_amount() == earlier.amount() and kept.since() <= earlier.item.since()
  }

  prove earlier.month != sheet.month or sheet.counted_as_cleared_here().has(earlier)
  prove sheet.watched_after_rulings().has(earlier)
}

// An honest new item isn't pointed out, and is no older than its own first date.
pub proof fn new_amount_is_left_alone(sheet: Sheet, new: NewItem) {
  require sheet.work.added.has(new)
  require every it in sheet.opening.watched { it.amount() != new.entry.amount }
  require every it in sheet.opening.items { not sheet.passes_on(it, new.entry.amount) }

  claim any kept in sheet.closing().items {
    kept.id == new.id and kept.entry == new.entry and kept.forerunners.is_empty()
  }

  prove every it in sheet.watched_after_rulings() { it.amount() != new.entry.amount }
  prove not item.oldest_by_amount(sheet.watched_after_rulings()).has(new.entry.amount)
}

// What's open of a carried item is as it came, unless this sheet clears an older one of that amount
// with no ruling. So it's never the look-alike of its own part, which is just as old.
pub proof fn carried_item_is_left_alone(sheet: Sheet, carried: Item, rest: Item) {
  require sheet.opening.items.has(carried) and sheet.rest_of(carried) == rest
  require every it in sheet.opening.items {
    if sheet.passes_on(it, rest.open_amount()) { carried.since() <= it.since() }
  }

  claim sheet.closing().items.has(rest) and rest.forerunners == carried.forerunners
  claim sheet.work.clearings.has(carried.id) or rest == carried

  prove every it in sheet.counted_as_cleared_here() {
    sheet.opening.items.has(it.item)
      and (sheet.is_settled(it) or sheet.passes_on(it.item, it.amount()))
  }

  prove if sheet.oldest_for_carried().get(rest.open_amount()) is some(it) {
    sheet.counted_as_cleared_here().has(it)
      and not sheet.is_settled(it)
      and rest.since() <= it.item.since()
  }

  prove item.retraced(rest, sheet.oldest_for_carried()) == rest
  prove sheet.carried_items().has(rest)
}

// No carried item takes on an age on a sheet that an earlier release accepted. That only cleared
// whole items.
pub proof fn earlier_acceptances_stand(sheet: Sheet) {
  require sheet.status is :accepted and not sheet.passed_ages_on
  require every _, clearing in sheet.work.clearings { clearing.portion is :whole }

  claim sheet.carried_items()
    == sheet.opening.items.filter(it => not sheet.work.clearings.has(it.id))
}
