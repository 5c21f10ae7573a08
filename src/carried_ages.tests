// Scenes in which a cleared item passes its age to one that was carried onto the same sheet.
import test_tabs { BrowserTab, css }
import server/scenarios
import ./main { play }
import ./office {
  hand_in, month, Office, office_in_january, office_with_old, rows, rule_from, seen, sheet_tab,
}
import ./board
import ./review
import ./rulings
import ./sheets

with scenarios

// Ann enters a pair that cancels out in November, and clears the old item and half of the pair in
// December. The difference is 480.00 throughout.
fn office_with_twin() -> Office {
  office = office_with_old()
  office.enter("2026-11", "Twin", "2026-11-20")
  office.enter("2026-11", "Offset", "2026-11-20", amount: -480)
  office.finish(office.bank("2026-11"))
  for name in ["Old", "Offset"] { office.clear("2026-12", name, "2026-12-03") }
  office
}

test "an item that was entered before the old one was cleared takes on its age" {
  play(() => {
    office = office_with_twin()
    expect office.list_by_age()
      == ["Old 480.00 at 222, cleared", "Twin 480.00 at 222", "Offset -480.00 at 50, cleared"]
    expect office.open_on("2026-12") == ["Twin 480.00 at 213, 41 on its own, after Old"]
    summary = office.cora.send(Server.board.get(month("2026-12"))).sheets[0]
    expect summary.look_alike_count == 1 and summary.oldest_age == 213

    office.finish(office.bank("2026-12"))
    expect office.list_by_age() == ["Twin 480.00 at 222"]
    expect office.open_on("2026-11")
      == ["Old 480.00 at 182", "Twin 480.00 at 10", "Offset -480.00 at 10"]
    expect office.open_on("2026-12") == ["Twin 480.00 at 213, 41 on its own, after Old"]
  })
}

test "clearing the younger of two items, or one of two that are as old, points out nothing" {
  (second_date, cleared, left) = each(
    ("2026-08-01", "B", "Old 480.00 at 213"),
    ("2026-06-01", "B", "Old 480.00 at 213"),
    ("2026-06-01", "Old", "B 480.00 at 213"),
  )
  play(() => {
    office = office_with_old(others: [("B", 480.00)], others_from: second_date)
    office.finish(office.bank("2026-11"))
    office.clear("2026-12", cleared, "2026-12-03")
    expect office.open_on("2026-12") == [left]
  })
}

test "a look-alike that's cleared passes its combined age to a carried item" {
  play(() => {
    office = office_in_january("2026-09")
    office.enter("2026-09", "Old", "2026-06-01")
    office.finish(office.bank("2026-09"))
    office.clear("2026-10", "Old", "2026-10-03")
    office.enter("2026-10", "B", "2026-10-20")
    office.finish(office.bank("2026-10"))
    office.enter("2026-11", "C", "2026-11-20")
    office.enter("2026-11", "Offset", "2026-11-20", amount: -480)
    office.finish(office.bank("2026-11"))
    expect office.open_on("2026-11")
      == ["B 480.00 at 182, 41 on its own, after Old", "C 480.00 at 10", "Offset -480.00 at 10"]

    for name in ["B", "Offset"] { office.clear("2026-12", name, "2026-12-03") }
    expect office.open_on("2026-12") == ["C 480.00 at 213, 41 on its own, after Old, after B"]
  })
}

test "an item that has passed its age to a carried one is still watched" {
  play(() => {
    office = office_with_old(others: [("B", 480.00)])
    office.clear("2026-11", "Old", "2026-11-03")
    office.finish(office.bank("2026-11"))
    expect office.open_on("2026-11") == ["B 480.00 at 182, 121 on its own, after Old"]

    office.enter("2026-12", "C", "2026-12-10")
    expect office.open_on("2026-12")
      == ["B 480.00 at 213, 152 on its own, after Old", "C 480.00 at 213, 21 on its own, after Old"]
  })
}

test "each screen points out a carried look-alike, which keeps its own first date" with test_tabs {
  play(() => {
    office = office_with_twin()
    tab = sheet_tab(office.cora, office.bank("2026-12"))
    expect tab.is_visible("Combined age 213 days, against 41 days on its own")
    expect tab.texts(css(".look-alike li"))
      == ["Old Jun 1, 2026 to Dec 3, 2026. Cleared: Credited", "Twin Open since Nov 20, 2026"]
    expect rows(tab, ".open-items") == ["Twin | Nov 20, 2026 | 213 days combined | 480.00"]
    tab.visit("/")
    expect rows(tab, ".sheets", columns: 7)
      == ["Bank 1 look-alike | 1010 | ann | In preparation | – | 1 | 213 days"]
    tab.visit("/look-alikes")
    expect tab.is_visible("Combined age 222 days, against 50 days on its own")

    office.finish(office.bank("2026-12"))
    tab.visit("/ages")
    expect rows(tab, "main", columns: 6)
      == ["Twin | 1010 Bank | ann | Nov 20, 2026 | 222 days combined | 480.00"]
  })
}

test "a ruling frees a carried look-alike, for good if the sheet is then accepted" with test_tabs {
  play(() => {
    office = office_with_twin()
    (cora, id) = (office.cora, office.bank("2026-12"))
    hand_in(office.ann, id)
    expect rule_from(sheet_tab(cora, id), "Twin") == "If so, “Twin” won't take on the age of “Old”."
    expect office.open_on("2026-12") == ["Twin 480.00 at 41"]
    if each(true, false) {
      cora.send(Server.review.accept(seen(cora, id)))
      expect office.list_by_age() == ["Twin 480.00 at 50"]
        and office.open_on("2026-12") == ["Twin 480.00 at 41"]
    } else {
      cora.send(Server.review.send_back(seen(cora, id), "Not yet."))
      expect office.open_on("2026-12") == ["Twin 480.00 at 213, 41 on its own, after Old"]
      sheet_tab(office.ann, id).click("Reopen Old")
      expect office.open_on("2026-12") == ["Old 480.00 at 213", "Twin 480.00 at 41"]
    }
  })
}

test "a ruling's dialog names the carried and new items that it frees, and no others"
    with test_tabs {
  play(() => {
    office = office_with_old(others: [("B", 480.00)])
    office.enter("2026-11", "Older", "2026-05-01")
    office.enter("2026-11", "C", "2026-11-20")
    office.finish(office.bank("2026-11"))
    for name in ["Old", "B"] { office.clear("2026-12", name, "2026-12-03") }
    office.enter("2026-12", "D", "2026-12-10")
    hand_in(office.ann, office.bank("2026-12"))
    expect office.open_on("2026-12") == [
      "Older 480.00 at 244",
      "C 480.00 at 213, 41 on its own, after Old",
      "D 480.00 at 213, 21 on its own, after Old",
    ]

    tab = sheet_tab(office.cora, office.bank("2026-12"))
    expect rule_from(tab, "D") == "If so, “C” and “D” won't take on the age of “Old”."
    expect office.open_on("2026-12") == [
      "Older 480.00 at 244",
      "C 480.00 at 152, 41 on its own, after B",
      "D 480.00 at 152, 21 on its own, after B",
    ]
    expect rule_from(tab, "C") == "If so, “C” and “D” won't take on the age of “B”."
    expect office.open_on("2026-12") == ["Older 480.00 at 244", "C 480.00 at 41", "D 480.00 at 21"]
  })
}

test "a ruling on a later sheet leaves the age that an item was carried in with" with test_tabs {
  play(() => {
    office = office_with_old(others: [("B", 480.00)])
    (cora, id) = (office.cora, office.bank("2026-12"))
    office.clear("2026-11", "Old", "2026-11-03")
    office.finish(office.bank("2026-11"))
    office.enter("2026-12", "C", "2026-12-10")
    hand_in(office.ann, id)

    tab = sheet_tab(cora, id)
    expect not tab.is_visible("Rule on B")
    expect cora.send(
      Server.rulings.rule_settled(seen(cora, id), office.id_of(id, "B"), "Seen")
    ) fails e and e.message == "That item has no look-alike to rule on."
    expect rule_from(tab, "C") == "If so, “C” won't take on the age of “Old”."
    expect office.open_on("2026-12")
      == ["B 480.00 at 213, 152 on its own, after Old", "C 480.00 at 21"]
  })
}

test "a ruling takes a carried look-alike back to the age that it was carried in with"
    with test_tabs {
  play(() => {
    office = office_with_old(others: [("B", 480.00)])
    office.clear("2026-11", "B", "2026-11-03")
    office.enter("2026-11", "C", "2026-11-20")
    office.finish(office.bank("2026-11"))
    office.clear("2026-12", "Old", "2026-12-03")
    hand_in(office.ann, office.bank("2026-12"))
    expect office.open_on("2026-12") == ["C 480.00 at 213, 41 on its own, after Old, after B"]

    tab = sheet_tab(office.cora, office.bank("2026-12"))
    expect rule_from(tab, "C") == "If so, “C” won't take on the age of “Old”."
    expect office.open_on("2026-12") == ["C 480.00 at 152, 41 on its own, after B"]
  })
}
