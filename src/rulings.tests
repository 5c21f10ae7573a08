import test_tabs { css }
import server/scenarios { TestClient }
import ./main { play }
import ./office {
  clearing_on, entry, hand_in, office_with_look_alike, rows, rule_from, seen, sheet_tab,
}
import ./sheet { SheetId }
import ./preparing

with scenarios

fn ruling(person: TestClient, id: SheetId) -> calls.ExportCall<()> {
  item_id = copy person.send(Server.sheets.get(id)).open[0].item.id
  Server.rulings.rule_settled(seen(person, id), item_id, "I saw it on the statement.")
}

test "an item that comes back is pointed out, and keeps the combined age in later months"
    with test_tabs {
  play(() => {
    office = office_with_look_alike()
    hand_in(office.ann, office.bank("2026-11"))
    tab = sheet_tab(office.cora, office.bank("2026-11"))
    expect tab.is_visible("480.00 was cleared, and came back")
    expect tab.is_visible("Combined age 182 days, against 9 days on its own")
    expect tab.texts(css(".look-alike li"))
      == ["Old Jun 1, 2026 to Nov 10, 2026. Cleared: Credited", "Timing Open since Nov 21, 2026"]
    expect tab.attribute(css(".look-alike .cleared .track span"), "style")
      == "margin-inline-start: 0%; width: 89%;"
    expect tab.attribute(css(".look-alike .open .track span"), "style")
      == "margin-inline-start: 95%; width: 5%;"
    expect rows(tab, ".open-items") == ["Timing New | Nov 21, 2026 | 182 days combined | 480.00"]

    tab.click("Accept")
    expect tab.has_text(css("dialog"), "1 look-alike will keep the combined age.")
    tab.click("Accept for good")
    tab.click("Later month")
    expect rows(tab, ".open-items") == ["Timing | Nov 21, 2026 | 213 days combined | 480.00"]
  })
}

test "a reviewer rules that it's a coincidence, withdraws that, and rules again" with test_tabs {
  play(() => {
    office = office_with_look_alike()
    id = office.bank("2026-11")
    hand_in(office.ann, id)
    tab = sheet_tab(office.cora, id)
    tab.click("Rule on Timing")
    tab.type("How do you know?", "It's on page 2.")
    tab.click("Rule that it was settled")
    expect tab.is_visible("cora ruled that “Old” (480.00) was really settled: It's on page 2.")
    expect tab.count(css(".look-alike")) == 0
      and office.open_on("2026-11") == ["Timing 480.00 at 9"]

    tab.click("Withdraw the ruling on Old")
    expect office.open_on("2026-11") == ["Timing 480.00 at 182, 9 on its own, after Old"]
    office.cora.send(ruling(office.cora, id))
    office.cora.send(Server.review.accept(seen(office.cora, id)))
    expect office.open_on("2026-12") == ["Timing 480.00 at 40"]
  })
}

test "a preparer can't rule, and a ruling lapses if the sheet goes back" with test_tabs {
  play(() => {
    office = office_with_look_alike()
    (ann, cora, id) = (office.ann, office.cora, office.bank("2026-11"))
    expect cora.send(ruling(cora, id)) fails e
      and e.message == "This sheet isn't waiting for a review."
    hand_in(ann, id)
    expect not sheet_tab(ann, id).is_visible("Rule on Timing")
    expect ann.send(ruling(ann, id)) fails e and e.kind is :forbidden
    cora.send(ruling(cora, id))
    if each(true, false) {
      ann.send(Server.review.take_back(seen(ann, id)))
    } else {
      cora.send(Server.review.send_back(seen(cora, id), "Not yet."))
    }

    expect office.open_on("2026-11") == ["Timing 480.00 at 182, 9 on its own, after Old"]
  })
}

test "a reviewer who rules on one look-alike is told that another loses its age too"
    with test_tabs {
  play(() => {
    office = office_with_look_alike()
    id = office.bank("2026-11")
    office.ann.send(Server.preparing.add_item(id, entry("Fee", 480, "2026-11-30")))
    hand_in(office.ann, id)
    tab = sheet_tab(office.cora, id)
    tab.click("Rule on Fee")
    expect tab.has_text(css("dialog"), "“Timing” and “Fee” won't take on the age of “Old”.")
    tab.type("How do you know?", "It's on page 2.")
    tab.click("Rule that it was settled")
    expect office.open_on("2026-11") == ["Timing 480.00 at 9", "Fee 480.00 at 0"]
  })
}

test "before a ruling, the reviewer is told of just the items that it will part" with test_tabs {
  set_time_limit(2m)
  play(() => {
    office = office_with_look_alike()
    ann = office.ann
    var id = office.bank("2026-11")
    ann.send(Server.preparing.add_item(id, entry("Twin", 480, "2026-11-22")))

    // A month later, Timing has come back in its turn, and Twin is a look-alike that's carried.
    if each(false, true) {
      office.finish(id)
      id = office.bank("2026-12")
      ann.send(clearing_on(id, ann.send(Server.sheets.get(id)).open[0].item.id, "2026-12-10"))
    }

    ann.send(Server.preparing.add_item(id, entry("Fee", 480, "2026-11-30")))
    ann.send(Server.preparing.add_item(id, entry("Other", each(480, 25), "2026-11-30")))
    hand_in(ann, id)
    before = office.open_on("{id.month}")
    told = rule_from(sheet_tab(office.cora, id), "Fee")
    after = office.open_on("{id.month}")

    // Each line that has changed names an item, and those whose age it had taken on.
    parted = before.filter(it => not after.has(it)).join(" ")
    names: List<Text> = ["Old", "Timing", "Twin", "Fee", "Other"]
    expect names.filter(name => told.contains("“{name}”"))
      == names.filter(name => parted.contains(name))
  })
}
