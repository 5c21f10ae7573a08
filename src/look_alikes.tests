// Scenes for which items take on a cleared one's age, and how the screens point them out.
import test_tabs { css }
import server/scenarios
import ../share/money { Money }
import ./main { play }
import ./office {
  hand_in, month, office_in_january, office_with_last_part, office_with_look_alike, office_with_old,
  office_with_twin, review_tab, rows, rule_from, sheet_tab,
}
import ./board

with scenarios

// ## New items

test "an item that comes back is pointed out, and keeps the combined age in later months"
    with test_tabs {
  play(() => {
    office = office_with_look_alike()
    hand_in(office.ann, office.bank("2026-11"))
    tab = sheet_tab(office.cora, office.bank("2026-11"))
    expect tab.is_visible("480.00 was cleared, and came back")
    expect tab.is_visible("Combined age 182 days, against 9 days on its own")
    expect tab.texts(css(".look-alike li"))
      == ["Old Jun 1, 2026 to Nov 10, 2026. Cleared: Credited", "Timing Open since Nov 21, 2026"]
    expect tab.attribute(css(".look-alike .cleared .track span"), "style")
      == "margin-inline-start: 0%; width: 89%;"
    expect tab.attribute(css(".look-alike .open .track span"), "style")
      == "margin-inline-start: 95%; width: 5%;"
    expect rows(tab, ".open-items") == ["Timing New | Nov 21, 2026 | 182 days combined | 480.00"]

    tab.click("Accept")
    expect tab.has_text(css("dialog"), "1 look-alike will keep the combined age.")
    tab.click("Accept for good")
    tab.click("Later month")
    expect rows(tab, ".open-items") == ["Timing | Nov 21, 2026 | 213 days combined | 480.00"]
  })
}

// ## Carried items

test "an item that was entered before the old one was cleared takes on its age" {
  play(() => {
    office = office_with_twin()
    expect office.list_by_age()
      == ["Old 480.00 at 222, cleared", "Twin 480.00 at 222", "Offset -480.00 at 50, cleared"]
    expect office.open_on("2026-12") == ["Twin 480.00 at 213, 41 on its own, after Old"]
    summary = office.cora.send(Server.board.get(month("2026-12"))).sheets[0]
    expect summary.look_alike_count == 1 and summary.oldest_age == 213

    office.finish(office.bank("2026-12"))
    expect office.list_by_age() == ["Twin 480.00 at 222"]
    expect office.open_on("2026-11")
      == ["Old 480.00 at 182", "Twin 480.00 at 10", "Offset -480.00 at 10"]
    expect office.open_on("2026-12") == ["Twin 480.00 at 213, 41 on its own, after Old"]
  })
}

test "clearing the younger of two items, or one of two that are as old, points out nothing" {
  (second_date, cleared, left) = each(
    ("2026-08-01", "B", "Old 480.00 at 213"),
    ("2026-06-01", "B", "Old 480.00 at 213"),
    ("2026-06-01", "Old", "B 480.00 at 213"),
  )
  play(() => {
    office = office_with_old(others: [("B", 480.00)], others_from: second_date)
    office.finish(office.bank("2026-11"))
    office.clear("2026-12", cleared, "2026-12-03")
    expect office.open_on("2026-12") == [left]
  })
}

test "a look-alike that's cleared passes its combined age to a carried item" {
  play(() => {
    office = office_in_january("2026-09")
    office.enter("2026-09", "Old", "2026-06-01")
    office.finish(office.bank("2026-09"))
    office.clear("2026-10", "Old", "2026-10-03")
    office.enter("2026-10", "B", "2026-10-20")
    office.finish(office.bank("2026-10"))
    office.enter("2026-11", "C", "2026-11-20")
    office.enter("2026-11", "Offset", "2026-11-20", amount: -480)
    office.finish(office.bank("2026-11"))
    expect office.open_on("2026-11")
      == ["B 480.00 at 182, 41 on its own, after Old", "C 480.00 at 10", "Offset -480.00 at 10"]

    for name in ["B", "Offset"] { office.clear("2026-12", name, "2026-12-03") }
    expect office.open_on("2026-12") == ["C 480.00 at 213, 41 on its own, after Old, after B"]
  })
}

test "an item that has passed its age to a carried one is still watched" {
  play(() => {
    office = office_with_old(others: [("B", 480.00)])
    office.clear("2026-11", "Old", "2026-11-03")
    office.finish(office.bank("2026-11"))
    expect office.open_on("2026-11") == ["B 480.00 at 182, 121 on its own, after Old"]

    office.enter("2026-12", "C", "2026-12-10")
    expect office.open_on("2026-12")
      == ["B 480.00 at 213, 152 on its own, after Old", "C 480.00 at 213, 21 on its own, after Old"]
  })
}

test "each screen points out a carried look-alike, which keeps its own first date" with test_tabs {
  play(() => {
    office = office_with_twin()
    tab = sheet_tab(office.cora, office.bank("2026-12"))
    expect tab.is_visible("Combined age 213 days, against 41 days on its own")
    expect tab.texts(css(".look-alike li"))
      == ["Old Jun 1, 2026 to Dec 3, 2026. Cleared: Credited", "Twin Open since Nov 20, 2026"]
    expect rows(tab, ".open-items") == ["Twin | Nov 20, 2026 | 213 days combined | 480.00"]
    tab.visit("/")
    expect rows(tab, ".sheets", columns: 7)
      == ["Bank 1 look-alike | 1010 | ann | In preparation | – | 1 | 213 days"]
    tab.visit("/look-alikes")
    expect tab.is_visible("Combined age 222 days, against 50 days on its own")

    office.finish(office.bank("2026-12"))
    tab.visit("/ages")
    expect rows(tab, "main", columns: 6)
      == ["Twin | 1010 Bank | ann | Nov 20, 2026 | 222 days combined | 480.00"]
  })
}

// ## Parts

test "a new item with the rest's amount, or the original one, isn't pointed out" {
  play(() => {
    office = office_with_old()
    amount: Money = each(180.00, 480.00)
    office.clear("2026-11", "Old", "2026-11-10", amount: "300.00")
    office.enter("2026-11", "New", "2026-11-20", amount: amount)
    expect office.open_on("2026-11")[1] == "New {amount} at 10"
  })
}

test "a part passes its age to a carried item, but not to its own rest" {
  play(() => {
    office = office_with_old(others: [("Twin", 240.00)])
    office.clear("2026-11", "Old", "2026-11-10", amount: "240.00")
    expect office.open_on("2026-11")
      == ["Old 240.00 of 480.00 at 182", "Twin 240.00 at 182, 121 on its own, after Old"]
  })
}

test "a rest can take on an age, while its part keeps the one that it was carried in with"
    with test_tabs {
  play(() => {
    office = office_with_old(others: [("Young", 500.00)])
    office.clear("2026-11", "Old", "2026-11-10")
    office.clear("2026-11", "Young", "2026-11-10", amount: "20.00")
    office.enter("2026-11", "Fee", "2026-11-20", amount: 20)
    fee = "Fee 20.00 at 121, 10 on its own, after Young"
    expect office.open_on("2026-11")
      == ["Young 480.00 of 500.00 at 182, 121 on its own, after Old", fee]

    expect rule_from(review_tab(office, "2026-11"), "Young")
      == "If so, “Young” won't take on the age of “Old”."
    expect office.open_on("2026-11") == ["Young 480.00 of 500.00 at 121", fee]
  })
}

test "the last part and the original amount each pass their age to a carried item" with test_tabs {
  play(() => {
    office = office_with_old(others: [("Full", 480.00), ("Last", 180.00)])
    office.clear("2026-11", "Old", "2026-11-10", amount: "300.00")
    office.finish(office.bank("2026-11"))
    office.clear("2026-12", "Old", "2026-12-03")
    last = "Last 180.00 at 213, 152 on its own, after Old"
    expect office.open_on("2026-12") == ["Full 480.00 at 213, 152 on its own, after Old", last]

    tab = review_tab(office, "2026-12")
    expect rule_from(tab, "Full")
      == "If so, “Full” won't take on the age of the full 480.00 of “Old” that finished clearing on Dec 3, 2026."
    expect office.open_on("2026-12") == ["Full 480.00 at 152", last]
    expect rule_from(tab, "Last")
      == "If so, “Last” won't take on the age of the 180.00 of “Old” that cleared on Dec 3, 2026."
  })
}

test "a look-alike's card says which part it may be standing in for" with test_tabs {
  play(() => {
    office = office_with_last_part([300.00, 180.00, 480.00])
    tab = if each(true, false) {
      sheet_tab(office.cora, office.bank("2026-12"))
    } else {
      office.cora.open_tab("/look-alikes")
    }

    expect tab.texts(css(".look-alike h3")) == [
      "300.00 was cleared, and came back",
      "180.00 was cleared, and came back",
      "480.00 was cleared, and came back",
    ]
    expect tab.texts(css(".look-alike li.cleared")) == [
      "Old Jun 1, 2026 to Nov 10, 2026. Cleared 300.00 of 480.00: Credited",
      "Old Jun 1, 2026 to Dec 3, 2026. Cleared 180.00 of 480.00: Credited",
      "Old Jun 1, 2026 to Dec 3, 2026. Finished clearing the full 480.00: Credited",
    ]
  })
}

test "a look-alike stays one when a part of it clears, and the part has its combined age"
    with test_tabs {
  play(() => {
    office = office_with_old()
    office.clear("2026-11", "Old", "2026-11-10")
    office.enter("2026-11", "B", "2026-11-20")
    office.finish(office.bank("2026-11"))
    office.clear("2026-12", "B", "2026-12-03", amount: "100.00")
    tab = office.cora.open_tab("/look-alikes")
    expect tab.texts(css(".look-alike h3")) == ["480.00 was cleared, and came back"]
    expect tab.texts(css(".look-alike li")) == [
      "Old Jun 1, 2026 to Nov 10, 2026. Cleared 480.00: Credited",
      "B 380.00 of 480.00 open since Nov 20, 2026",
    ]

    office.enter("2026-12", "C", "2026-12-10", amount: 100)
    expect office.open_on("2026-11") == ["B 480.00 at 182, 10 on its own, after Old"]
    expect office.open_on("2026-12") == [
      "B 380.00 of 480.00 at 213, 41 on its own, after Old",
      "C 100.00 at 213, 21 on its own, after Old, after B",
    ]
    expect rule_from(review_tab(office, "2026-12"), "C")
      == "If so, “C” won't take on the age of the 100.00 of “B” that cleared on Dec 3, 2026, or of “Old” before it."
    expect office.open_on("2026-12")
      == ["B 380.00 of 480.00 at 213, 41 on its own, after Old", "C 100.00 at 21"]
  })
}
