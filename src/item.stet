// An item explains part of the difference between an account's books and its statement. This file
// says how old one is, and which cleared item it may be standing in for.
import time { Date, YearMonth }
import ../share/money { ItemAmount }

// A form shows the message that follows each `where`.
pub type Description = Text
  where not it.is_blank() and it.char_count() <= 200, "Describe it in up to 200 characters."

pub type Remark = Text
  where not it.is_blank() and it.char_count() <= 1_000, "Write up to 1,000 characters here."

// What the preparer enters. The amount is positive if it makes the books higher than the statement.
pub data Entry { description: Description, amount: ItemAmount, first_date: Date }

pub data Clearing { date: Date, reason: Remark }

// An earlier item of the same amount, which was cleared before this one appeared.
pub data Forerunner { entry: Entry, clearing: Clearing }

// An item may have come back several times, so it lists its forerunners, from the first to the
// last.
pub data Item { id: Text, entry: Entry, forerunners: List<Forerunner> = [] }

// An item that was marked cleared on the sheet for `month`.
pub data Cleared { item: Item, clearing: Clearing, month: YearMonth }

// The day that the item's combined age is counted from.
pub fn Item.since(self) -> Date {
  claim result <= @entry.first_date
  claim every earlier in @forerunners { result <= earlier.entry.first_date }
  claim result == @entry.first_date
    or any earlier in @forerunners { result == earlier.entry.first_date }

  oldest = @forerunners.min_by(earlier => earlier.entry.first_date) else return @entry.first_date
  if oldest.entry.first_date < @entry.first_date {
    oldest.entry.first_date
  } else {
    @entry.first_date
  }
}

// Returns the oldest of the cleared items that have this entry's amount. Taking the oldest means
// that a younger decoy can't make an old problem look young.
pub fn look_alike(entry: Entry, candidates: [Cleared]) -> Cleared? {
  claim (result is none) == every it in candidates { it.item.entry.amount != entry.amount }
  claim if result is some(found) {
    candidates.has(found) and found.item.entry.amount == entry.amount
  }

  claim every it in candidates {
    if it.item.entry.amount == entry.amount {
      result is some(found) and found.item.since() <= it.item.since()
    }
  }

  // This runs for each new item, so it doesn't use `filter`, which would copy every match.
  var oldest = try candidates.find_where(it => it.item.entry.amount == entry.amount)
  var since = candidates[oldest].item.since()
  for at, it in candidates {
    invariant oldest < candidates.size and candidates[oldest].item.entry.amount == entry.amount
    invariant since == candidates[oldest].item.since()
    invariant every passed in candidates[..at] {
      if passed.item.entry.amount == entry.amount { since <= passed.item.since() }
    }

    if it.item.entry.amount == entry.amount and it.item.since() < since {
      (oldest, since) = (at, it.item.since())
    }
  }

  candidates[oldest]
}

// Makes a new item, which takes on the history of its look-alike if it has one.
pub fn traced(id: Str, entry: Entry, candidates: [Cleared]) -> Item {
  claim result.id == id and identical(result.entry, entry)
  claim result.forerunners.is_empty()
    == every it in candidates { it.item.entry.amount != entry.amount }

  // Clearing an item and entering it again never makes it younger.
  claim every it in candidates {
    if it.item.entry.amount == entry.amount { result.since() <= it.item.since() }
  }

  earlier = look_alike(entry, candidates) else return Item { id, entry }
  var forerunners = earlier.item.forerunners
  forerunners.push(Forerunner { entry: earlier.item.entry, clearing: earlier.clearing })
  Item { id, entry, forerunners }
}
