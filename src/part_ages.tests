// Scenes in which a cleared part passes its age on, and a reviewer rules on that.
import test_tabs { BrowserTab, css }
import server/scenarios
import ../share/money { Money }
import ./main { play }
import ./office { hand_in, Office, office_with_old, office_with_rest, rule_from, seen, sheet_tab }
import ./review

with scenarios

// Ann hands that month's sheet in, and Cora opens it.
fn review_tab(office: Office, which: Str) -> BrowserTab {
  hand_in(office.ann, office.bank(which))
  sheet_tab(office.cora, office.bank(which))
}

test "a part that comes back is pointed out, and a ruling on it leaves the rest as old"
    with test_tabs {
  play(() => {
    office = office_with_old()
    office.clear("2026-11", "Old", "2026-11-10", amount: "300.00")
    office.enter("2026-11", "New", "2026-11-20", amount: 300)
    rest = "Old 180.00 of 480.00 at 182"
    expect office.open_on("2026-11") == [rest, "New 300.00 at 182, 10 on its own, after Old"]
    expect office.list_by_age() == ["Old 180.00 at 222", "New 300.00 at 222"]

    tab = review_tab(office, "2026-11")
    part = "the 300.00 of “Old” that cleared on Nov 10, 2026"
    expect rule_from(tab, "New") == "If so, “New” won't take on the age of {part}."
    expect office.open_on("2026-11") == [rest, "New 300.00 at 10"]
    ruled = "cora ruled that {part} was really settled: It's on page 2."
    expect tab.texts(css(".ruling p")) == [ruled] and tab.texts(css(".history li p"))[0] == ruled
  })
}

test "a new item with the rest's amount, or the original one, isn't pointed out" {
  play(() => {
    office = office_with_old()
    amount: Money = each(180.00, 480.00)
    office.clear("2026-11", "Old", "2026-11-10", amount: "300.00")
    office.enter("2026-11", "New", "2026-11-20", amount: amount)
    expect office.open_on("2026-11")[1] == "New {amount} at 10"
  })
}

test "a part passes its age to a carried item, but not to its own rest" {
  play(() => {
    office = office_with_old(others: [("Twin", 240.00)])
    office.clear("2026-11", "Old", "2026-11-10", amount: "240.00")
    expect office.open_on("2026-11")
      == ["Old 240.00 of 480.00 at 182", "Twin 240.00 at 182, 121 on its own, after Old"]
  })
}

test "a rest can take on an age, while its part keeps the one that it was carried in with"
    with test_tabs {
  play(() => {
    office = office_with_old(others: [("Young", 500.00)])
    office.clear("2026-11", "Old", "2026-11-10")
    office.clear("2026-11", "Young", "2026-11-10", amount: "20.00")
    office.enter("2026-11", "Fee", "2026-11-20", amount: 20)
    fee = "Fee 20.00 at 121, 10 on its own, after Young"
    expect office.open_on("2026-11")
      == ["Young 480.00 of 500.00 at 182, 121 on its own, after Old", fee]

    expect rule_from(review_tab(office, "2026-11"), "Young")
      == "If so, “Young” won't take on the age of “Old”."
    expect office.open_on("2026-11") == ["Young 480.00 of 500.00 at 121", fee]
  })
}

// November and December each clear 100.00 of Old, and December adds that amount.
fn office_with_equal_parts() -> Office {
  office = office_with_old()
  office.clear("2026-11", "Old", "2026-11-10", amount: "100.00")
  office.finish(office.bank("2026-11"))
  office.clear("2026-12", "Old", "2026-12-03", amount: "100.00")
  office.enter("2026-12", "New", "2026-12-10", amount: 100)
  office
}

test "two equal parts each need a ruling, and each ruling is withdrawn by itself" with test_tabs {
  play(() => {
    office = office_with_equal_parts()
    (rest, pointed_out) =
      ("Old 280.00 of 480.00 at 213", "New 100.00 at 213, 21 on its own, after Old")
    expect office.open_on("2026-12") == [rest, pointed_out]

    tab = review_tab(office, "2026-12")
    first = "the 100.00 of “Old” that cleared on Nov 10, 2026"
    second = "the 100.00 of “Old” that cleared on Dec 3, 2026"
    expect rule_from(tab, "New") == "If so, “New” won't take on the age of {first}."
    expect office.open_on("2026-12") == [rest, pointed_out]
    expect rule_from(tab, "New") == "If so, “New” won't take on the age of {second}."
    expect office.open_on("2026-12") == [rest, "New 100.00 at 21"]

    tab.click("Withdraw the ruling on {first}")
    expect office.open_on("2026-12") == [rest, pointed_out]
    expect tab.texts(css(".ruling p"))
      == ["cora ruled that {second} was really settled: It's on page 2."]
    expect tab.texts(css(".history li p"))[0] == "cora withdrew the ruling on {first}"
  })
}

test "a part is still watched on later sheets after a ruling on another" with test_tabs {
  play(() => {
    office = office_with_old()
    office.clear("2026-11", "Old", "2026-11-10", amount: "300.00")
    office.finish(office.bank("2026-11"))
    office.clear("2026-12", "Old", "2026-12-03", amount: "100.00")
    office.enter("2026-12", "New", "2026-12-10", amount: 100)
    _ = rule_from(review_tab(office, "2026-12"), "New")
    office.cora.send(Server.review.accept(seen(office.cora, office.bank("2026-12"))))

    office.enter("2027-01", "First", "2027-01-05", amount: 300)
    office.enter("2027-01", "Second", "2027-01-05", amount: 100)
    expect office.open_on("2027-01")[2..]
      == ["First 300.00 at 244, 26 on its own, after Old", "Second 100.00 at 26"]
  })
}

// December clears the last 180.00 of Old, and adds items of these amounts.
fn office_with_last_part(amounts: [Money]) -> Office {
  office = office_with_rest()
  office.clear("2026-12", "Old", "2026-12-03")
  for amount in amounts {
    office.enter("2026-12", "N{amount.units / 100}", "2026-12-10", amount: amount)
  }

  office
}

test "each part and the original amount are watched, and each is ruled on by itself"
    with test_tabs {
  play(() => {
    office = office_with_last_part([300.00, 180.00, 480.00, 120.00])
    var expected: List<Text> = [
      "N300 300.00 at 213, 21 on its own, after Old",
      "N180 180.00 at 213, 21 on its own, after Old",
      "N480 480.00 at 213, 21 on its own, after Old",
      "N120 120.00 at 21",
    ]
    expect office.open_on("2026-12") == expected
    expect office.cleared_on("2026-12") == ["Old 180.00 of 480.00 at 185"]
    expect office.list_by_age()
      == ["N300 300.00 at 222", "N180 180.00 at 222", "N480 480.00 at 222", "N120 120.00 at 30"]

    (position, amount, ruled_on) = each(
      (0, 300, "the 300.00 of “Old” that cleared on Nov 10, 2026"),
      (1, 180, "the 180.00 of “Old” that cleared on Dec 3, 2026"),
      (2, 480, "the full 480.00 of “Old” that finished clearing on Dec 3, 2026"),
    )
    tab = review_tab(office, "2026-12")
    expect rule_from(tab, "N{amount}") == "If so, “N{amount}” won't take on the age of {ruled_on}."
    expect tab.texts(css(".ruling p"))
      == ["cora ruled that {ruled_on} was really settled: It's on page 2."]
    expected[position] = "N{amount} {amount}.00 at 21"
    expect office.open_on("2026-12") == expected
  })
}

test "the last part doesn't give way to a look-alike of the original amount" {
  play(() => {
    expect office_with_last_part([480.00]).list_by_age()
      == ["Old 180.00 at 222, cleared", "N480 480.00 at 222"]
  })
}

test "the last part and the original amount each pass their age to a carried item" with test_tabs {
  play(() => {
    office = office_with_old(others: [("Full", 480.00), ("Last", 180.00)])
    office.clear("2026-11", "Old", "2026-11-10", amount: "300.00")
    office.finish(office.bank("2026-11"))
    office.clear("2026-12", "Old", "2026-12-03")
    last = "Last 180.00 at 213, 152 on its own, after Old"
    expect office.open_on("2026-12") == ["Full 480.00 at 213, 152 on its own, after Old", last]

    tab = review_tab(office, "2026-12")
    expect rule_from(tab, "Full")
      == "If so, “Full” won't take on the age of the full 480.00 of “Old” that finished clearing on Dec 3, 2026."
    expect office.open_on("2026-12") == ["Full 480.00 at 152", last]
    expect rule_from(tab, "Last")
      == "If so, “Last” won't take on the age of the 180.00 of “Old” that cleared on Dec 3, 2026."
  })
}

test "a look-alike's card says which part it may be standing in for" with test_tabs {
  play(() => {
    office = office_with_last_part([300.00, 180.00, 480.00])
    tab = if each(true, false) {
      sheet_tab(office.cora, office.bank("2026-12"))
    } else {
      office.cora.open_tab("/look-alikes")
    }

    expect tab.texts(css(".look-alike h3")) == [
      "300.00 was cleared, and came back",
      "180.00 was cleared, and came back",
      "480.00 was cleared, and came back",
    ]
    expect tab.texts(css(".look-alike li.cleared")) == [
      "Old Jun 1, 2026 to Nov 10, 2026. Cleared 300.00 of 480.00: Credited",
      "Old Jun 1, 2026 to Dec 3, 2026. Cleared 180.00 of 480.00: Credited",
      "Old Jun 1, 2026 to Dec 3, 2026. Finished clearing the full 480.00: Credited",
    ]
  })
}

test "a look-alike stays one when a part of it clears, and the part has its combined age"
    with test_tabs {
  play(() => {
    office = office_with_old()
    office.clear("2026-11", "Old", "2026-11-10")
    office.enter("2026-11", "B", "2026-11-20")
    office.finish(office.bank("2026-11"))
    office.clear("2026-12", "B", "2026-12-03", amount: "100.00")
    tab = office.cora.open_tab("/look-alikes")
    expect tab.texts(css(".look-alike h3")) == ["480.00 was cleared, and came back"]
    expect tab.texts(css(".look-alike li")) == [
      "Old Jun 1, 2026 to Nov 10, 2026. Cleared 480.00: Credited",
      "B 380.00 of 480.00 open since Nov 20, 2026",
    ]

    office.enter("2026-12", "C", "2026-12-10", amount: 100)
    expect office.open_on("2026-11") == ["B 480.00 at 182, 10 on its own, after Old"]
    expect office.open_on("2026-12") == [
      "B 380.00 of 480.00 at 213, 41 on its own, after Old",
      "C 100.00 at 213, 21 on its own, after Old, after B",
    ]
    expect rule_from(review_tab(office, "2026-12"), "C")
      == "If so, “C” won't take on the age of the 100.00 of “B” that cleared on Dec 3, 2026, or of “Old” before it."
    expect office.open_on("2026-12")
      == ["B 380.00 of 480.00 at 213, 41 on its own, after Old", "C 100.00 at 21"]
  })
}
