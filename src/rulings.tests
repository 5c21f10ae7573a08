import test_tabs { css }
import server/scenarios { TestClient }
import ./main { play }
import ./office { clearing_on, entry, hand_in, office_with_look_alike, rows, seen, sheet_tab }
import ./sheet { SheetId }
import ./preparing

with scenarios

fn ages(person: TestClient, id: SheetId) -> List<Int> {
  person.send(Server.sheets.get(id)).open.map(line => line.item.age)
}

fn ruling(person: TestClient, id: SheetId) -> calls.ExportCall<()> {
  item_id = copy person.send(Server.sheets.get(id)).open[0].item.id
  Server.rulings.rule_settled(seen(person, id), item_id, "I saw it on the statement.")
}

test "an item that comes back is pointed out, and keeps the combined age in later months"
    with test_tabs {
  play(() => {
    office = office_with_look_alike()
    hand_in(office.ann, office.bank("2026-11"))
    tab = sheet_tab(office.cora, office.bank("2026-11"))
    expect tab.is_visible("480.00 was cleared, and came back")
    expect tab.is_visible("Combined age 182 days, against 9 days on its own")
    expect tab.texts(css(".look-alike li"))
      == ["Old Jun 1, 2026 to Nov 10, 2026. Cleared: Credited", "Timing Open since Nov 21, 2026"]
    expect tab.attribute(css(".look-alike .cleared .track span"), "style")
      == "margin-inline-start: 0%; width: 89%;"
    expect tab.attribute(css(".look-alike .open .track span"), "style")
      == "margin-inline-start: 95%; width: 5%;"
    expect rows(tab, ".open-items") == ["Timing New | Nov 21, 2026 | 182 days combined | 480.00"]

    tab.click("Accept")
    expect tab.has_text(css("dialog"), "1 look-alike will keep the combined age.")
    tab.click("Accept for good")
    tab.click("Later month")
    expect rows(tab, ".open-items") == ["Timing | Nov 21, 2026 | 213 days combined | 480.00"]
  })
}

test "a reviewer rules that it's a coincidence, withdraws that, and rules again" with test_tabs {
  play(() => {
    office = office_with_look_alike()
    id = office.bank("2026-11")
    hand_in(office.ann, id)
    tab = sheet_tab(office.cora, id)
    tab.click("Rule on Timing")
    tab.type("How do you know?", "It's on page 2.")
    tab.click("Rule that it was settled")
    expect tab.is_visible("cora ruled that “Old” (480.00) was really settled: It's on page 2.")
    expect tab.count(css(".look-alike")) == 0 and ages(office.ann, id) == [9]

    tab.click("Withdraw the ruling on Old")
    expect ages(office.ann, id) == [182]
    office.cora.send(ruling(office.cora, id))
    office.cora.send(Server.review.accept(seen(office.cora, id)))
    expect ages(office.ann, office.bank("2026-12")) == [40]
  })
}

test "a preparer can't rule, and a ruling lapses if the sheet goes back" with test_tabs {
  play(() => {
    office = office_with_look_alike()
    (ann, cora, id) = (office.ann, office.cora, office.bank("2026-11"))
    expect cora.send(ruling(cora, id)) fails e
      and e.message == "This sheet isn't waiting for a review."
    hand_in(ann, id)
    expect not sheet_tab(ann, id).is_visible("Rule on Timing")
    expect ann.send(ruling(ann, id)) fails e and e.kind is :forbidden
    cora.send(ruling(cora, id))
    if each(true, false) {
      ann.send(Server.review.take_back(seen(ann, id)))
    } else {
      cora.send(Server.review.send_back(seen(cora, id), "Not yet."))
    }

    expect ages(ann, id) == [182]
  })
}

test "a reviewer who rules on one look-alike is told that another loses its age too"
    with test_tabs {
  play(() => {
    office = office_with_look_alike()
    id = office.bank("2026-11")
    office.ann.send(Server.preparing.add_item(id, entry("Fee", 480, "2026-11-30")))
    hand_in(office.ann, id)
    tab = sheet_tab(office.cora, id)
    tab.click("Rule on Fee")
    expect tab.has_text(css("dialog"), "“Timing” and “Fee” won't take on the age of “Old”.")
    tab.type("How do you know?", "It's on page 2.")
    tab.click("Rule that it was settled")
    expect ages(office.ann, id) == [9, 0]
  })
}

// Each open item's name, with those of the items whose age it has taken on.
fn chains(person: TestClient, id: SheetId) -> List<(Text, List<Text>)> {
  person.send(Server.sheets.get(id)).open.map(
    line => (
      "{line.item.entry.description}",
      line.item.forerunners.map(it => "{it.entry.description}"),
    )
  )
}

test "before a ruling, the reviewer is told of just the items that it will part" with test_tabs {
  set_time_limit(2m)
  play(() => {
    office = office_with_look_alike()
    ann = office.ann
    var id = office.bank("2026-11")
    ann.send(Server.preparing.add_item(id, entry("Twin", 480, "2026-11-22")))

    // A month later, Timing has come back in its turn, and Twin is a look-alike that's carried.
    if each(false, true) {
      office.finish(id)
      id = office.bank("2026-12")
      ann.send(clearing_on(id, ann.send(Server.sheets.get(id)).open[0].item.id, "2026-12-10"))
    }

    ann.send(Server.preparing.add_item(id, entry("Fee", 480, "2026-11-30")))
    ann.send(Server.preparing.add_item(id, entry("Other", each(480, 25), "2026-11-30")))
    hand_in(ann, id)
    (before, tab) = (chains(ann, id), sheet_tab(office.cora, id))
    tab.click("Rule on Fee")
    told = tab.texts(css("dialog p")).join(" ")
    tab.type("How do you know?", "It's on page 2.")
    tab.click("Rule that it was settled")
    after = chains(ann, id)
    parted = before.filter(it => not after.has(it)).flat_map(((name, earlier)) => [name] + earlier)
    names: List<Text> = ["Old", "Timing", "Twin", "Fee", "Other"]
    expect names.filter(name => told.contains("“{name}”")) == names.filter(name => parted.has(name))
  })
}
