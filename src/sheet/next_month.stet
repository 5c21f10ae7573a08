// What a sheet passes on to the next month's.
part of sheet

// For how many more sheets a cleared item is compared with the new ones.
const months_watched = 12

// For each amount that has come back, this has the oldest cleared item, whose age a new one now
// carries in its place.
fn Sheet.watches_ended_by_new_items(self) -> List<Cleared> {
  claim every it in result { @has_come_back(it) }

  oldest = item.oldest_by_amount(@watched_after_rulings())
  @work.added.filter_map(new => oldest.get(new.entry.amount))
}

// What the next month's sheet opens with.
pub fn Sheet.closing(self) -> Opening {
  // No item is lost, changed or made younger on the way, and just what was cleared comes off it.
  claim every carried in @opening.items {
    if @keeps_open(carried) {
      any kept in result.items {
        kept.continues(carried) and kept.open_amount() == left_open(carried, @work.clearings)
      }
    }
  }

  claim every new in @work.added {
    any kept in result.items { kept.id == new.id and kept.entry == new.entry }
  }

  claim result.items.sum(it => it.open_amount()) == @open_total()

  // A cleared item is watched for a year, unless it has been ruled settled or has come back.
  claim every it in @watched_after_rulings() {
    if it.month.months_until(@month) < 12 {
      result.watched.has(it.as_watched()) or @watches_ended_by_new_items().has(it)
    }
  }

  ended = @watches_ended_by_new_items()
  watched = @watched_after_rulings().filter(cleared => {
    not ended.has(cleared) and cleared.month.months_until(@month) < months_watched
  })

  Opening { items: @open_items(), watched: watched.map(it => it.as_watched()) }
}
