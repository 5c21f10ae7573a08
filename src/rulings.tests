// Scenes in which a reviewer rules that a cleared item or part really was settled.
import test_tabs { css }
import server/scenarios { TestClient }
import ./main { play }
import ./office {
  clearing_on, entry, hand_in, history_lines, Office, office_in_january, office_with_last_part,
  office_with_look_alike, office_with_old, office_with_twin, review_tab, rule_from, seen, sheet_tab,
}
import ./sheet { SheetId }
import ./preparing

with scenarios

// ## New look-alikes

fn ruling(person: TestClient, id: SheetId) -> calls.ExportCall<()> {
  item_id = copy person.send(Server.sheets.get(id)).open[0].item.id
  Server.rulings.rule_settled(seen(person, id), item_id, "I saw it on the statement.")
}

test "a reviewer rules that it's a coincidence, withdraws that, and rules again" with test_tabs {
  play(() => {
    office = office_with_look_alike()
    id = office.bank("2026-11")
    hand_in(office.ann, id)
    tab = sheet_tab(office.cora, id)
    tab.click("Rule on Timing")
    tab.type("How do you know?", "It's on page 2.")
    tab.click("Rule that it was settled")
    expect tab.is_visible("cora ruled that “Old” (480.00) was really settled: It's on page 2.")
    expect tab.count(css(".look-alike")) == 0
      and office.open_on("2026-11") == ["Timing 480.00 at 9"]

    tab.click("Withdraw the ruling on Old")
    expect office.open_on("2026-11") == ["Timing 480.00 at 182, 9 on its own, after Old"]
    office.cora.send(ruling(office.cora, id))
    office.cora.send(Server.review.accept(seen(office.cora, id)))
    expect office.open_on("2026-12") == ["Timing 480.00 at 40"]
  })
}

test "a preparer can't rule, and a ruling lapses if the sheet goes back" with test_tabs {
  play(() => {
    office = office_with_look_alike()
    (ann, cora, id) = (office.ann, office.cora, office.bank("2026-11"))
    expect cora.send(ruling(cora, id)) fails e
      and e.message == "This sheet isn't waiting for a review."
    hand_in(ann, id)
    expect not sheet_tab(ann, id).is_visible("Rule on Timing")
    expect ann.send(ruling(ann, id)) fails e and e.kind is :forbidden
    cora.send(ruling(cora, id))
    if each(true, false) {
      ann.send(Server.review.take_back(seen(ann, id)))
    } else {
      cora.send(Server.review.send_back(seen(cora, id), "Not yet."))
    }

    expect office.open_on("2026-11") == ["Timing 480.00 at 182, 9 on its own, after Old"]
  })
}

test "a reviewer who rules on one look-alike is told that another loses its age too"
    with test_tabs {
  play(() => {
    office = office_with_look_alike()
    id = office.bank("2026-11")
    office.ann.send(Server.preparing.add_item(id, entry("Fee", 480, "2026-11-30")))
    hand_in(office.ann, id)
    tab = sheet_tab(office.cora, id)
    tab.click("Rule on Fee")
    expect tab.has_text(css("dialog"), "“Timing” and “Fee” won't take on the age of “Old”.")
    tab.type("How do you know?", "It's on page 2.")
    tab.click("Rule that it was settled")
    expect office.open_on("2026-11") == ["Timing 480.00 at 9", "Fee 480.00 at 0"]
  })
}

test "before a ruling, the reviewer is told of just the items that it will part" with test_tabs {
  set_time_limit(2m)
  play(() => {
    office = office_with_look_alike()
    ann = office.ann
    var id = office.bank("2026-11")
    ann.send(Server.preparing.add_item(id, entry("Twin", 480, "2026-11-22")))

    // A month later, Timing has come back in its turn, and Twin is a look-alike that's carried.
    if each(false, true) {
      office.finish(id)
      id = office.bank("2026-12")
      ann.send(clearing_on(id, ann.send(Server.sheets.get(id)).open[0].item.id, "2026-12-10"))
    }

    ann.send(Server.preparing.add_item(id, entry("Fee", 480, "2026-11-30")))
    ann.send(Server.preparing.add_item(id, entry("Other", each(480, 25), "2026-11-30")))
    hand_in(ann, id)
    before = office.open_on("{id.month}")
    told = rule_from(sheet_tab(office.cora, id), "Fee")
    after = office.open_on("{id.month}")

    // Each line that has changed names an item, and those whose age it had taken on.
    parted = before.filter(it => not after.has(it)).join(" ")
    names: List<Text> = ["Old", "Timing", "Twin", "Fee", "Other"]
    expect names.filter(name => told.contains("“{name}”"))
      == names.filter(name => parted.contains(name))
  })
}

// ## Carried look-alikes

test "a ruling frees a carried look-alike, for good if the sheet is then accepted" with test_tabs {
  play(() => {
    office = office_with_twin()
    (cora, id) = (office.cora, office.bank("2026-12"))
    hand_in(office.ann, id)
    expect rule_from(sheet_tab(cora, id), "Twin") == "If so, “Twin” won't take on the age of “Old”."
    expect office.open_on("2026-12") == ["Twin 480.00 at 41"]
    if each(true, false) {
      cora.send(Server.review.accept(seen(cora, id)))
      expect office.list_by_age() == ["Twin 480.00 at 50"]
        and office.open_on("2026-12") == ["Twin 480.00 at 41"]
    } else {
      cora.send(Server.review.send_back(seen(cora, id), "Not yet."))
      expect office.open_on("2026-12") == ["Twin 480.00 at 213, 41 on its own, after Old"]
      sheet_tab(office.ann, id).click("Reopen Old")
      expect office.open_on("2026-12") == ["Old 480.00 at 213", "Twin 480.00 at 41"]
    }
  })
}

test "a ruling's dialog names the carried and new items that it frees, and no others"
    with test_tabs {
  play(() => {
    office = office_with_old(others: [("B", 480.00)])
    office.enter("2026-11", "Older", "2026-05-01")
    office.enter("2026-11", "C", "2026-11-20")
    office.finish(office.bank("2026-11"))
    for name in ["Old", "B"] { office.clear("2026-12", name, "2026-12-03") }
    office.enter("2026-12", "D", "2026-12-10")
    hand_in(office.ann, office.bank("2026-12"))
    expect office.open_on("2026-12") == [
      "Older 480.00 at 244",
      "C 480.00 at 213, 41 on its own, after Old",
      "D 480.00 at 213, 21 on its own, after Old",
    ]

    tab = sheet_tab(office.cora, office.bank("2026-12"))
    expect rule_from(tab, "D") == "If so, “C” and “D” won't take on the age of “Old”."
    expect office.open_on("2026-12") == [
      "Older 480.00 at 244",
      "C 480.00 at 152, 41 on its own, after B",
      "D 480.00 at 152, 21 on its own, after B",
    ]
    expect rule_from(tab, "C") == "If so, “C” and “D” won't take on the age of “B”."
    expect office.open_on("2026-12") == ["Older 480.00 at 244", "C 480.00 at 41", "D 480.00 at 21"]
  })
}

test "a ruling on a later sheet leaves the age that an item was carried in with" with test_tabs {
  play(() => {
    office = office_with_old(others: [("B", 480.00)])
    (cora, id) = (office.cora, office.bank("2026-12"))
    office.clear("2026-11", "Old", "2026-11-03")
    office.finish(office.bank("2026-11"))
    office.enter("2026-12", "C", "2026-12-10")
    hand_in(office.ann, id)

    tab = sheet_tab(cora, id)
    expect not tab.is_visible("Rule on B")
    expect cora.send(
      Server.rulings.rule_settled(seen(cora, id), office.id_of(id, "B"), "Seen")
    ) fails e and e.message == "That item has no look-alike to rule on."
    expect rule_from(tab, "C") == "If so, “C” won't take on the age of “Old”."
    expect office.open_on("2026-12")
      == ["B 480.00 at 213, 152 on its own, after Old", "C 480.00 at 21"]
  })
}

test "a ruling takes a carried look-alike back to the age that it was carried in with"
    with test_tabs {
  play(() => {
    office = office_with_old(others: [("B", 480.00)])
    office.clear("2026-11", "B", "2026-11-03")
    office.enter("2026-11", "C", "2026-11-20")
    office.finish(office.bank("2026-11"))
    office.clear("2026-12", "Old", "2026-12-03")
    hand_in(office.ann, office.bank("2026-12"))
    expect office.open_on("2026-12") == ["C 480.00 at 213, 41 on its own, after Old, after B"]

    tab = sheet_tab(office.cora, office.bank("2026-12"))
    expect rule_from(tab, "C") == "If so, “C” won't take on the age of “Old”."
    expect office.open_on("2026-12") == ["C 480.00 at 152, 41 on its own, after B"]
  })
}

// ## Parts

test "a part that comes back is pointed out, and a ruling on it leaves the rest as old"
    with test_tabs {
  play(() => {
    office = office_with_old()
    office.clear("2026-11", "Old", "2026-11-10", amount: "300.00")
    office.enter("2026-11", "New", "2026-11-20", amount: 300)
    rest = "Old 180.00 of 480.00 at 182"
    expect office.open_on("2026-11") == [rest, "New 300.00 at 182, 10 on its own, after Old"]
    expect office.list_by_age() == ["Old 180.00 at 222", "New 300.00 at 222"]

    tab = review_tab(office, "2026-11")
    part = "the 300.00 of “Old” that cleared on Nov 10, 2026"
    expect rule_from(tab, "New") == "If so, “New” won't take on the age of {part}."
    expect office.open_on("2026-11") == [rest, "New 300.00 at 10"]
    ruled = "cora ruled that {part} was really settled: It's on page 2."
    expect tab.texts(css(".ruling p")) == [ruled] and history_lines(tab)[0] == ruled
  })
}

// November and December each clear 100.00 of Old, and December adds that amount.
fn office_with_equal_parts() -> Office {
  office = office_with_old()
  office.clear("2026-11", "Old", "2026-11-10", amount: "100.00")
  office.finish(office.bank("2026-11"))
  office.clear("2026-12", "Old", "2026-12-03", amount: "100.00")
  office.enter("2026-12", "New", "2026-12-10", amount: 100)
  office
}

test "two equal parts each need a ruling, and each ruling is withdrawn by itself" with test_tabs {
  play(() => {
    office = office_with_equal_parts()
    (rest, pointed_out) =
      ("Old 280.00 of 480.00 at 213", "New 100.00 at 213, 21 on its own, after Old")
    expect office.open_on("2026-12") == [rest, pointed_out]

    tab = review_tab(office, "2026-12")
    first = "the 100.00 of “Old” that cleared on Nov 10, 2026"
    second = "the 100.00 of “Old” that cleared on Dec 3, 2026"
    expect rule_from(tab, "New") == "If so, “New” won't take on the age of {first}."
    expect office.open_on("2026-12") == [rest, pointed_out]
    expect rule_from(tab, "New") == "If so, “New” won't take on the age of {second}."
    expect office.open_on("2026-12") == [rest, "New 100.00 at 21"]

    tab.click("Withdraw the ruling on {first}")
    expect office.open_on("2026-12") == [rest, pointed_out]
    expect tab.texts(css(".ruling p"))
      == ["cora ruled that {second} was really settled: It's on page 2."]
    expect history_lines(tab)[0] == "cora withdrew the ruling on {first}"
  })
}

test "a part is still watched on later sheets after a ruling on another" with test_tabs {
  play(() => {
    office = office_with_old()
    office.clear("2026-11", "Old", "2026-11-10", amount: "300.00")
    office.finish(office.bank("2026-11"))
    office.clear("2026-12", "Old", "2026-12-03", amount: "100.00")
    office.enter("2026-12", "New", "2026-12-10", amount: 100)
    _ = rule_from(review_tab(office, "2026-12"), "New")
    office.cora.send(Server.review.accept(seen(office.cora, office.bank("2026-12"))))

    office.enter("2027-01", "First", "2027-01-05", amount: 300)
    office.enter("2027-01", "Second", "2027-01-05", amount: 100)
    expect office.open_on("2027-01")[2..]
      == ["First 300.00 at 244, 26 on its own, after Old", "Second 100.00 at 26"]
  })
}

test "each part and the original amount are watched, and each is ruled on by itself"
    with test_tabs {
  play(() => {
    office = office_with_last_part([300.00, 180.00, 480.00, 120.00])
    var expected: List<Text> = [
      "N300 300.00 at 213, 21 on its own, after Old",
      "N180 180.00 at 213, 21 on its own, after Old",
      "N480 480.00 at 213, 21 on its own, after Old",
      "N120 120.00 at 21",
    ]
    expect office.open_on("2026-12") == expected
    expect office.cleared_on("2026-12") == ["Old 180.00 of 480.00 at 185"]
    expect office.list_by_age()
      == ["N300 300.00 at 222", "N180 180.00 at 222", "N480 480.00 at 222", "N120 120.00 at 30"]

    (position, amount, ruled_on) = each(
      (0, 300, "the 300.00 of “Old” that cleared on Nov 10, 2026"),
      (1, 180, "the 180.00 of “Old” that cleared on Dec 3, 2026"),
      (2, 480, "the full 480.00 of “Old” that finished clearing on Dec 3, 2026"),
    )
    tab = review_tab(office, "2026-12")
    expect rule_from(tab, "N{amount}") == "If so, “N{amount}” won't take on the age of {ruled_on}."
    expect tab.texts(css(".ruling p"))
      == ["cora ruled that {ruled_on} was really settled: It's on page 2."]
    expected[position] = "N{amount} {amount}.00 at 21"
    expect office.open_on("2026-12") == expected
  })
}

test "a carried item's dialog names an original amount, and the item that came before that"
    with test_tabs {
  play(() => {
    office = office_in_january("2026-09")
    office.enter("2026-09", "Old", "2026-06-01")
    office.finish(office.bank("2026-09"))
    office.clear("2026-10", "Old", "2026-10-03")
    office.enter("2026-10", "Back", "2026-10-20")
    office.finish(office.bank("2026-10"))
    office.clear("2026-11", "Back", "2026-11-10", amount: "300.00")
    office.enter("2026-11", "Twin", "2026-11-20")
    office.finish(office.bank("2026-11"))
    expect office.open_on("2026-11")[1] == "Twin 480.00 at 10"

    office.clear("2026-12", "Back", "2026-12-03")
    expect office.open_on("2026-12") == ["Twin 480.00 at 213, 41 on its own, after Old, after Back"]
    expect rule_from(review_tab(office, "2026-12"), "Twin")
      == "If so, “Twin” won't take on the age of the full 480.00 of “Back” that finished clearing on Dec 3, 2026, or of “Old” before it."
    expect office.open_on("2026-12") == ["Twin 480.00 at 41"]
  })
}
