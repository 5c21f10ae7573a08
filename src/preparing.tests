import test_tabs { css }
import server/scenarios
import ./main { play }
import ./office { open_office, sheet_tab }
import ./people { invited }
import ./sheets

with scenarios

test "the balances are entered as an accountant types them" with test_tabs {
  play(() => {
    office = open_office()
    tab = sheet_tab(office.ann, office.bank("2026-11"))
    expect tab.texts(css(".sums dd")) == ["–", "–", "–", "0.00", "–"]
    tab.click("Enter balances")
    tab.type("Balance in the books", "12,000.5")
    tab.type("Balance on the statement", "12480.75")
    tab.click("Save balances")
    expect tab.texts(css(".sums dd")) == ["12,000.50", "12,480.75", "-480.25", "0.00", "-480.25"]
    expect tab.is_visible("Account 1010 · Prepared by ann")
  })
}

test "an auditor can only read a sheet, and another accountant can't find it" with test_tabs {
  play(() => {
    (office, (aldo, _), (bo, _)) = (open_office(), invited("aldo", :auditor), invited("bo"))
    id = office.bank("2026-11")
    entering =
      Server.preparing.set_balances(id, Edit.of(none, some(Balances { books: 1, statement: 1 })))
    expect not sheet_tab(aldo, id).is_visible("Enter balances")
    expect aldo.send(entering) fails e
      and e.message == "An auditor can read sheets, but can't change them."
    expect bo.send(entering) fails e and e.kind is :not_found
    expect bo.send(Server.sheets.get(id)) fails e and e.kind is :not_found
  })
}
