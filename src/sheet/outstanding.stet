// A sheet's rows in the list by age.
part of sheet

// The cleared items that leave the list, so that no amount counts twice. Each new item takes the
// place of one, and the oldest go first.
fn Sheet.giving_way_to_new_items(self) -> List<Cleared> {
  claim every it in result { @has_come_back(it) }

  var watched = @watched_after_rulings(), giving_way = List<Cleared>()
  var unplaced = @work.added.map(new => new.entry.amount)
  watched.sort_by(it => it.item.since())
  for cleared in watched {
    invariant every amount in unplaced {
      any new in @work.added { new.entry.amount == amount }
    }

    invariant every it in giving_way { @has_come_back(it) }

    _ = unplaced.swap_remove(unplaced.find(cleared.amount()) else continue)
    giving_way.push(cleared)
  }

  giving_way
}

// A row of the list by age. Its amount is what's open of the item, or else what's marked cleared.
pub data Outstanding { item: Item, amount: Money, is_marked_cleared: Bool }

fn open_row(item: Item) -> Outstanding {
  Outstanding { item, amount: item.open_amount(), is_marked_cleared: false }
}

fn cleared_row(cleared: Cleared) -> Outstanding {
  Outstanding { item: cleared.item, amount: cleared.amount(), is_marked_cleared: true }
}

// What counts as open until this sheet is accepted. An item or a part that's only marked cleared is
// still among it, unless a new item takes its place, which would count its amount twice.
pub fn Sheet.outstanding(self) -> List<Outstanding> {
  // Nothing that a preparer does can take an old amount off this list, or make it younger.
  claim every carried in @opening.items {
    if @work.clearings.get(carried.id) is some(clearing) {
      any listed in result {
        listed.amount == amount_cleared(carried, clearing)
          and listed.item.since() <= carried.since()
      }
    }
  }

  // What isn't marked cleared is there itself, even beside an older item of its amount.
  claim every carried in @opening.items {
    if @keeps_open(carried) {
      any listed in result {
        listed.item.continues(carried) and listed.amount == left_open(carried, @work.clearings)
      }
    }
  }

  // It has the age that the sheet gives it.
  claim every carried in @carried_items() { result.has(open_row(carried)) }

  // Each new item is there, and nothing is that isn't new or carried.
  claim every new in @work.added {
    any listed in result {
      listed.item.id == new.id
        and listed.item.entry == new.entry
        and listed.amount == new.entry.amount
    }
  }

  claim every listed in result {
    if listed.is_marked_cleared {
      @opening.items.has(listed.item) and @clears(listed.item, listed.amount)
    } else {
      @open_items().has(listed.item) and listed.amount == listed.item.open_amount()
    }
  }

  (giving_way, oldest) = (@giving_way_to_new_items(), @oldest_for_carried())
  carried_on = @opening.items.flat_map(carried => @carried_rows(carried, giving_way, oldest))

  // Each carried item's rows are in the joined list, which has no others.
  prove every it in @opening.items {
    every row in @carried_rows(it, giving_way, oldest) { carried_on.has(row) }
  }

  prove every it in @opening.items {
    if @rest_of(it) is some(rest) { carried_on.has(open_row(item.retraced(rest, oldest))) }
  }

  prove every rest in @still_open() { carried_on.has(open_row(item.retraced(rest, oldest))) }
  prove every rest in @still_open() { @carried_items().has(item.retraced(rest, oldest)) }
  prove every row in carried_on {
    if row.is_marked_cleared {
      @opening.items.has(row.item) and @clears(row.item, row.amount)
    } else {
      @carried_items().has(row.item) and row.amount == row.item.open_amount()
    }
  }

  rows = carried_on + @new_items().map(new => open_row(new))
  prove every it in @opening.items {
    every row in @carried_rows(it, giving_way, oldest) { rows.has(row) }
  }

  prove every new in @new_items() { rows.has(open_row(new)) }
  prove every it in giving_way {
    any row in rows {
      row.amount == it.amount() and row.item.since() <= it.item.since()
    }
  }

  rows
}

fn Sheet.carried_rows(
  self,
  carried: Item,
  giving_way: [Cleared],
  oldest: Map<Money, Cleared>,
) -> List<Outstanding> {
  claim if @rest_of(carried) is some(rest) { result.has(open_row(item.retraced(rest, oldest))) }
  claim if @cleared_of(carried) is some(it) { giving_way.has(it) or result.has(cleared_row(it)) }
  claim every row in result {
    if row.is_marked_cleared {
      @cleared_of(carried) is some(it) and row == cleared_row(it)
    } else {
      @rest_of(carried) is some(rest) and row == open_row(item.retraced(rest, oldest))
    }
  }

  var rows = List<Outstanding>()
  if @rest_of(carried) is some(rest) { rows.push(open_row(item.retraced(rest, oldest))) }
  if @cleared_of(carried) is some(it) and not giving_way.has(it) { rows.push(cleared_row(it)) }
  rows
}
