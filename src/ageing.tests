import csv
import test_tabs { css }
import server/scenarios
import ./main { play }
import ./office {
  entry, invited, Office, office_in_january, office_with_last_part, office_with_look_alike,
  office_with_old, rows, sheet_tab, signed_in,
}
import ./preparing

with scenarios

// Besides Ann's look-alike, Bo has items on each side of a band's edge, counted from January 9.
fn busy_office() -> Office {
  (office, (bo, bo_id)) = (office_with_look_alike(), invited("bo"))
  id = office.add_account("2100", "Card", bo_id, "2026-12")
  bo.send(Server.preparing.add_item(id, entry("Hotel", -240, "2026-12-10")))
  bo.send(Server.preparing.add_item(id, entry("Refund", 100, "2026-12-09")))
  bo.send(Server.preparing.add_item(id, entry("Taxi", -20, "2026-11-11")))
  office
}

test "the controller sees every item by age, and a look-alike counts once" with test_tabs {
  play(() => {
    tab = busy_office().cora.open_tab("/ages")
    expect tab.texts(css(".bands button")) == [
      "0–30 days 240.00 1 item",
      "31–60 days 120.00 2 items",
      "61–90 days 0.00 0 items",
      "91–180 days 0.00 0 items",
      "Over 180 days 480.00 1 item",
    ]
    expect tab.attribute(css(".bands .band-0 .bar span"), "style") == "--share: 50%;"
    expect rows(tab, "main", columns: 6) == [
      "Timing New | 1010 Bank | ann | Nov 21, 2026 | 222 days combined | 480.00",
      "Taxi New | 2100 Card | bo | Nov 11, 2026 | 59 days | -20.00",
      "Refund New | 2100 Card | bo | Dec 9, 2026 | 31 days | 100.00",
      "Hotel New | 2100 Card | bo | Dec 10, 2026 | 30 days | -240.00",
    ]

    tab.click(css(".bands .band-1"))
    expect rows(tab, "main", columns: 1) == ["Taxi New", "Refund New"]
  })
}

test "an accountant's report has only their accounts" {
  play(() => {
    office = busy_office()
    office.finish(office.bank("2026-11"))
    items = office.ann.send(Server.ageing.report()).items
    expect items.map(it => ("{it.item.entry.description}", it.item.age, it.standing))
      == [("Timing", 222, :carried)]
  })
}

test "look-alikes have a screen of their own" with test_tabs {
  play(() => {
    tab = busy_office().cora.open_tab("/look-alikes")
    expect tab.texts(css(".look-alike hgroup p"))
      == ["Combined age 222 days, against 49 days on its own"]
    tab.click("1010 Bank")
    expect tab.address().ends_with("/2026-11")
    expect signed_in("bo").open_tab("/look-alikes").is_visible("No cleared item has come back.")
    expect invited("cy").0.open_tab("/ages").is_visible("No account has an open item.")
  })
}

test "an item that's marked cleared stays listed until the sheet is accepted" with test_tabs {
  play(() => {
    office = office_with_old()
    office.clear("2026-11", "Old", "2026-11-10")
    tab = office.cora.open_tab("/ages")
    expect rows(tab, "main", columns: 6)
      == ["Old Marked cleared | 1010 Bank | ann | Jun 1, 2026 | 222 days | 480.00"]
    office.finish(office.bank("2026-11"))
    tab.reload()
    expect tab.is_visible("No account has an open item.")
  })
}

test "two items that are cleared and entered again are listed as two" with test_tabs {
  play(() => {
    office = office_with_old(others: [("B", 480.00)])
    for name in ["Old", "B"] { office.clear("2026-11", name, "2026-11-03") }
    for name in ["C", "D"] { office.enter("2026-11", name, "2026-11-20") }
    expect office.list_by_age() == ["C 480.00 at 222", "D 480.00 at 222"]
    expect office.cora.open_tab("/ages").texts(css(".bands .band-4"))
      == ["Over 180 days 960.00 2 items"]

    tab = sheet_tab(office.ann, office.bank("2026-11"))
    tab.click("Remove D")
    tab.click(css("dialog button", text: "Remove"))
    expect office.list_by_age() == ["C 480.00 at 222", "B 480.00 at 161, cleared"]
  })
}

test "the list by age counts a part beside the rest only until it's accepted" with test_tabs {
  play(() => {
    office = office_with_old()
    office.clear("2026-11", "Old", "2026-11-10", amount: "300.00")
    tab = office.cora.open_tab("/ages")
    rest = "Old | 1010 Bank | ann | Jun 1, 2026 | 222 days | 180.00 of 480.00"
    expect rows(tab, "main", columns: 6)
      == [rest, "Old Marked cleared | 1010 Bank | ann | Jun 1, 2026 | 222 days | 300.00 of 480.00"]
    expect tab.texts(css(".bands .band-4")) == ["Over 180 days 480.00 2 items"]

    office.finish(office.bank("2026-11"))
    tab.reload()
    expect rows(tab, "main", columns: 6) == [rest]
    expect tab.texts(css(".bands .band-4")) == ["Over 180 days 180.00 1 item"]
  })
}

test "the last part doesn't give way to a look-alike of the original amount" {
  play(() => {
    expect office_with_last_part([480.00]).list_by_age()
      == ["Old 180.00 at 222, cleared", "N480 480.00 at 222"]
  })
}

test "the download has the same items, and only the user's own" {
  play(() => {
    office = busy_office()
    expect downloaded(office.ann)[0].ends_with("|Band|Standing|Original amount")
    expect downloaded(office.ann)[1..]
      == ["1010 Bank|ann|Timing|480.00|2026-11-21|49|222|Over 180 days|Not yet accepted|480.00"]
    expect downloaded(office.cora)[2]
      == "2100 Card|bo|Taxi|-20.00|2026-11-11|59|59|31–60 days|Not yet accepted|-20.00"
  })
}

test "the download disarms a formula, and keeps commas, quotes and signs" {
  play(() => {
    office = office_in_january("2026-11")
    office.enter("2026-11", "=1+1", "2026-11-15", amount: -20.00)
    office.enter("2026-11", `Smith, "J"`, "2026-11-16", amount: 5.00)
    expect downloaded(office.cora)[1..] == [
      "1010 Bank|ann|'=1+1|-20.00|2026-11-15|55|55|31–60 days|Not yet accepted|-20.00",
      `1010 Bank|ann|Smith, "J"|5.00|2026-11-16|54|54|31–60 days|Not yet accepted|5.00`,
    ]
  })
}

fn downloaded(person: scenarios.TestClient) -> List<Text> {
  csv.rows(person.get("/open-items.csv").body, ',').map(cells => cells.join("|"))
}
