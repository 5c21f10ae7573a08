import test_tabs { css }
import server/scenarios
import ./main { play }
import ./office { clearing_on, entry, office_with_deposit, rows, sheet_tab }
import ./sheet { NewItem }
import ./sheets

with scenarios

test "a carried item gets a note, is cleared and reopened, and stays until a clearing is accepted"
    with test_tabs {
  play(() => {
    (office, _) = office_with_deposit()
    tab = sheet_tab(office.ann, office.bank("2026-12"))
    expect not tab.is_visible("Edit Deposit") and not tab.is_visible("Remove Deposit")
    tab.click("Note on Deposit")
    tab.type("What's being done about it?", "Asked the bank.")
    tab.click("Save note")
    expect rows(tab, ".open-items") == ["Deposit Asked the bank. | Jun 1, 2026 | 213 days | 480.00"]

    tab.click("Clear Deposit")
    tab.type("How it cleared", "Credited")
    tab.type("Cleared on", "2026-12-10")
    tab.click("Mark cleared")
    expect rows(tab, ".cleared-items") == ["Deposit Credited | Dec 10, 2026 | 192 days | 480.00"]
    expect tab.is_visible("This sheet has no open items.")
      and tab.texts(css(".sums dd"))[3] == "0.00"

    tab.click("Reopen Deposit")
    expect tab.texts(css(".sums dd"))[3] == "480.00" and not tab.is_visible("Cleared this month")
    office.finish(office.bank("2026-12"))
    tab.click("Later month")
    expect rows(tab, ".open-items") == ["Deposit | Jun 1, 2026 | 244 days | 480.00"]
  })
}

test "an accepted item can't be edited or removed, on its own sheet or a later one" {
  play(() => {
    (office, item_id) = office_with_deposit()
    (id, person) = (office.bank(each("2026-11", "2026-12")), each(office.ann, office.cora))
    deposit = entry("Deposit", 480, "2026-06-01")
    younger = Edit.of(deposit, entry("Deposit", 480, "2026-11-30"))
    expect person.send(Server.preparing.edit_item(id, item_id, younger)) fails e
      and e.message.contains("has been accepted")
    expect person.send(Server.preparing.remove_item(id, Seen.of(NewItem {
      id: item_id,
      entry: deposit,
    }))) fails e and e.message.contains("has been accepted")
  })
}

test "an item is cleared once, on a day in its sheet's month" {
  play(() => {
    (office, item_id) = office_with_deposit()
    (ann, id) = (office.ann, office.bank("2026-12"))
    expect ann.send(clearing_on(id, item_id, "2026-05-31")) fails e
      and e.message.contains("The earliest day for this sheet is December 1, 2026.")
    expect ann.send(clearing_on(id, item_id, "2027-01-01")) fails e
      and e.message.contains("after this sheet's month")
    expect ann.send(clearing_on(id, "other", "2026-12-31")) fails e and e.kind is :not_found
    ann.send(clearing_on(id, item_id, "2026-12-31"))
    expect ann.send(clearing_on(id, item_id, "2026-12-30")) fails e
      and e.message.contains("already")
    office.finish(id)
    expect ann.send(Server.sheets.get(office.bank("2027-01"))).open.is_empty()
  })
}

test "a clearing can't be dated before its sheet's month" with test_tabs {
  play(() => {
    (office, _) = office_with_deposit()
    tab = sheet_tab(office.ann, office.bank("2026-12"))
    tab.click("Clear Deposit")
    tab.type("How it cleared", "Credited in June")
    tab.type("Cleared on", each("2026-06-01", "2026-11-30"))
    tab.click("Mark cleared")
    expect tab.is_visible(
      "The earliest day for this sheet is December 1, 2026. If it cleared before then, say so under “How it cleared”."
    )

    tab.type("Cleared on", "2026-12-01")
    tab.click("Mark cleared")
    expect rows(tab, ".cleared-items")
      == ["Deposit Credited in June | Dec 1, 2026 | 183 days | 480.00"]
  })
}
