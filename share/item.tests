import ../src/office { day, entry, month }

fn cleared(item: Item) -> Cleared {
  Cleared {
    item,
    clearing: Clearing { date: day("2027-01-20"), reason: "Found" },
    month: month("2027-01"),
  }
}

fn cleared_entry(description: Str, amount: Money, first_date: Str) -> Cleared {
  cleared(Item { id: description, entry: entry(description, amount, first_date) })
}

// Enters an item while those candidates are watched.
fn entered(entry: Entry, candidates: [Cleared]) -> Item {
  traced("new", entry, oldest_by_amount(candidates))
}

test "only the very same amount is a look-alike" {
  deposit = cleared_entry("Deposit", 480.00, "2026-06-01")
  expect entered(entry("New", 480.00, "2027-01-25"), [deposit]).forerunners
    == [Forerunner { entry: deposit.item.entry, clearing: deposit.clearing }]
  expect entered(entry("New", each(480.01, -480.00), "2027-01-25"), [deposit]).forerunners
    .is_empty()
  expect entered(entry("New", 480.00, "2027-01-25"), []).forerunners.is_empty()
}

test "of several look-alikes, the oldest counts, wherever it's listed" {
  candidates = [
    cleared_entry("Decoy", 480.00, "2026-12-01"),
    cleared_entry("Old", 480.00, "2026-06-01"),
    cleared_entry("Older, but another amount", 9.00, "2025-01-01"),
    cleared_entry("Another decoy", 480.00, "2026-11-01"),
  ]
  expect entered(entry("New", 480.00, "2027-01-25"), candidates).since() == day("2026-06-01")
}

test "an item that comes back twice keeps the first one's date" {
  second =
    entered(entry("Second", 480.00, "2026-10-01"), [cleared_entry("First", 480.00, "2026-06-01")])
  third = entered(entry("Third", 480.00, "2027-01-25"), [cleared(second)])
  expect third.since() == day("2026-06-01")
  expect third.forerunners.map(it => "{it.entry.description}") == ["First", "Second"]
}

test "an item that's older than its look-alike keeps its own date" {
  candidates = [cleared_entry("Deposit", 480.00, "2026-06-01")]
  expect entered(entry("New", 480.00, "2026-01-01"), candidates).since() == day("2026-01-01")
}
