// Scenes in which a cleared item passes its age to one that was carried onto the same sheet.
import server/scenarios
import ./main { play }
import ./office { month, Office, office_in_january }
import ./board
import ./sheets

with scenarios

// Ann enters a pair that cancels out in November, and clears the old item and half of the pair in
// December. The difference is 480.00 throughout.
fn office_with_twin() -> Office {
  office = office_in_january("2026-10")
  office.enter("2026-10", "Old", "2026-06-01")
  office.finish(office.bank("2026-10"))
  office.enter("2026-11", "Twin", "2026-11-20")
  office.enter("2026-11", "Offset", "2026-11-20", amount: -480)
  office.finish(office.bank("2026-11"))
  for name in ["Old", "Offset"] { office.clear("2026-12", name, "2026-12-03") }
  office
}

// Each open item with its combined age, and the items whose age it has taken on.
fn shown(office: Office, which: Str) -> List<Text> {
  office.ann.send(Server.sheets.get(office.bank(which))).open.map(line => {
    earlier = line.item.forerunners.map(it => ", after {it.entry.description}").join("")
    "{line.item.entry.description} {line.item.age}{earlier}"
  })
}

test "an item that was entered before the old one was cleared takes on its age" {
  play(() => {
    office = office_with_twin()
    expect office.list_by_age() == ["Old 221", "Twin 221", "Offset 49"]
    expect shown(office, "2026-12") == ["Twin 213, after Old"]
    summary = office.cora.send(Server.board.get(month("2026-12"))).sheets[0]
    expect summary.look_alike_count == 1 and summary.oldest_age == 213

    office.finish(office.bank("2026-12"))
    expect office.list_by_age() == ["Twin 221"]
    expect shown(office, "2026-11") == ["Old 182", "Twin 10", "Offset 10"]
    expect shown(office, "2026-12") == ["Twin 213, after Old"]
  })
}

// A from June 1, and B, are carried onto November's sheet.
fn office_with_pair(second_date: Str = "2026-08-01") -> Office {
  office = office_in_january("2026-10")
  office.enter("2026-10", "A", "2026-06-01")
  office.enter("2026-10", "B", second_date)
  office.finish(office.bank("2026-10"))
  office
}

test "clearing the younger of two items, or one of two that are as old, points out nothing" {
  (second_date, cleared, left) =
    each(("2026-08-01", "B", "A 213"), ("2026-06-01", "B", "A 213"), ("2026-06-01", "A", "B 213"))
  play(() => {
    office = office_with_pair(second_date)
    office.finish(office.bank("2026-11"))
    office.clear("2026-12", cleared, "2026-12-03")
    expect shown(office, "2026-12") == [left]
  })
}

test "a look-alike that's cleared passes its combined age to a carried item" {
  play(() => {
    office = office_in_january("2026-09")
    office.enter("2026-09", "Old", "2026-06-01")
    office.finish(office.bank("2026-09"))
    office.clear("2026-10", "Old", "2026-10-03")
    office.enter("2026-10", "B", "2026-10-20")
    office.finish(office.bank("2026-10"))
    office.enter("2026-11", "C", "2026-11-20")
    office.enter("2026-11", "Offset", "2026-11-20", amount: -480)
    office.finish(office.bank("2026-11"))
    expect shown(office, "2026-11") == ["B 182, after Old", "C 10", "Offset 10"]

    for name in ["B", "Offset"] { office.clear("2026-12", name, "2026-12-03") }
    expect shown(office, "2026-12") == ["C 213, after Old, after B"]
  })
}

test "an item that has passed its age to a carried one is still watched" {
  play(() => {
    office = office_with_pair()
    office.clear("2026-11", "A", "2026-11-03")
    office.finish(office.bank("2026-11"))
    expect shown(office, "2026-11") == ["B 182, after A"]

    office.enter("2026-12", "C", "2026-12-10")
    expect shown(office, "2026-12") == ["B 213, after A", "C 213, after A"]
    expect office.ann.send(Server.sheets.get(office.bank("2026-12"))).open[1].item.own_age == 21
  })
}
