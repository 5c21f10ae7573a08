import test_tabs { css }
import server/scenarios
import ./main { play }
import ./office { clearing_on, entry, office_with_old, rows, sheet_tab }
import ./sheet { NewItem }
import ./sheets

with scenarios

test "a carried item gets a note, is cleared and reopened, and stays until a clearing is accepted"
    with test_tabs {
  play(() => {
    office = office_with_old()
    tab = sheet_tab(office.ann, office.bank("2026-11"))
    expect not tab.is_visible("Edit Old") and not tab.is_visible("Remove Old")
    tab.click("Note on Old")
    tab.type("What's being done about it?", "Asked the bank.")
    tab.click("Save note")
    expect rows(tab, ".open-items") == ["Old Asked the bank. | Jun 1, 2026 | 182 days | 480.00"]

    tab.click("Clear Old")
    tab.type("How it cleared", "Credited")
    tab.type("Cleared on", "2026-11-10")
    tab.click("Mark cleared")
    expect rows(tab, ".cleared-items") == ["Old Credited | Nov 10, 2026 | 162 days | 480.00"]
    expect tab.is_visible("This sheet has no open items.")
      and tab.texts(css(".sums dd"))[3] == "0.00"

    tab.click("Reopen Old")
    expect tab.texts(css(".sums dd"))[3] == "480.00" and not tab.is_visible("Cleared this month")
    office.finish(office.bank("2026-11"))
    tab.click("Later month")
    expect rows(tab, ".open-items") == ["Old | Jun 1, 2026 | 213 days | 480.00"]
  })
}

test "an accepted item can't be edited or removed, on its own sheet or a later one" {
  play(() => {
    office = office_with_old()
    item_id = office.id_of(office.bank("2026-11"), "Old")
    (id, person) = (office.bank(each("2026-10", "2026-11")), each(office.ann, office.cora))
    accepted = entry("Old", 480, "2026-06-01")
    younger = Edit.of(accepted, entry("Old", 480, "2026-10-31"))
    expect person.send(Server.preparing.edit_item(id, item_id, younger)) fails e
      and e.message.contains("has been accepted")
    expect person.send(Server.preparing.remove_item(id, Seen.of(NewItem {
      id: item_id,
      entry: accepted,
    }))) fails e and e.message.contains("has been accepted")
  })
}

test "an item is cleared once, on a day in its sheet's month" {
  play(() => {
    office = office_with_old()
    item_id = office.id_of(office.bank("2026-11"), "Old")
    (ann, id) = (office.ann, office.bank("2026-11"))
    expect ann.send(clearing_on(id, item_id, "2026-05-31")) fails e
      and e.message.contains("The earliest day for this sheet is November 1, 2026.")
    expect ann.send(clearing_on(id, item_id, "2026-12-01")) fails e
      and e.message.contains("after this sheet's month")
    expect ann.send(clearing_on(id, "other", "2026-11-30")) fails e and e.kind is :not_found
    ann.send(clearing_on(id, item_id, "2026-11-30"))
    expect ann.send(clearing_on(id, item_id, "2026-11-29")) fails e
      and e.message.contains("already")
    office.finish(id)
    expect ann.send(Server.sheets.get(office.bank("2026-12"))).open.is_empty()
  })
}

test "a clearing can't be dated before its sheet's month" with test_tabs {
  play(() => {
    office = office_with_old()
    tab = sheet_tab(office.ann, office.bank("2026-11"))
    tab.click("Clear Old")
    tab.type("How it cleared", "Credited in June")
    tab.type("Cleared on", each("2026-06-01", "2026-10-31"))
    tab.click("Mark cleared")
    expect tab.is_visible(
      "The earliest day for this sheet is November 1, 2026. If it cleared before then, say so under “How it cleared”."
    )

    tab.type("Cleared on", "2026-11-01")
    tab.click("Mark cleared")
    expect rows(tab, ".cleared-items") == ["Old Credited in June | Nov 1, 2026 | 153 days | 480.00"]
  })
}
