import test_tabs { css }
import server/scenarios { wait }
import ./main { play }
import ./office { add_by_form, day, entry, invited, open_office, rows, sheet_tab }
import ./sheets

with scenarios

test "the balances are entered as an accountant types them" with test_tabs {
  play(() => {
    office = open_office()
    tab = sheet_tab(office.ann, office.bank("2026-11"))
    expect tab.texts(css(".sums dd")) == ["–", "–", "–", "0.00", "–"]
    tab.click("Enter balances")
    tab.type("Balance in the books", "12,000.5")
    tab.type("Balance on the statement", "12480.75")
    tab.click("Save balances")
    expect tab.texts(css(".sums dd")) == ["12,000.50", "12,480.75", "-480.25", "0.00", "-480.25"]
    expect tab.is_visible("Account 1010 · Prepared by ann")
  })
}

test "an auditor can only read a sheet, and another accountant can't find it" with test_tabs {
  play(() => {
    (office, (aldo, _), (bo, _)) = (open_office(), invited("aldo", :auditor), invited("bo"))
    id = office.bank("2026-11")
    entering =
      Server.preparing.set_balances(id, Edit.of(none, some(Balances { books: 1, statement: 1 })))
    expect not sheet_tab(aldo, id).is_visible("Enter balances")
    expect aldo.send(entering) fails e
      and e.message == "An auditor can read sheets, but can't change them."
    expect bo.send(entering) fails e and e.kind is :not_found
    expect bo.send(Server.sheets.get(id)) fails e and e.kind is :not_found
  })
}

test "items are added, edited and removed, and are listed oldest first" with test_tabs {
  play(() => {
    office = open_office()
    tab = sheet_tab(office.ann, office.bank("2026-11"))
    expect tab.is_visible("This sheet has no open items.")
    add_by_form(tab, "Check 88", "-1,200", "2026-11-29")
    add_by_form(tab, "Deposit", "480", "2026-06-01")
    add_by_form(tab, "Mistake", "7", "2026-11-30")
    tab.click("Remove Mistake")
    tab.click("Remove")
    tab.click("Edit Check 88")
    tab.type("Amount", "-1250.10")
    tab.click("Save item")
    expect rows(tab, ".open-items") == [
      "Deposit New | Jun 1, 2026 | 182 days | 480.00",
      "Check 88 New | Nov 29, 2026 | 1 day | -1,250.10",
    ]
    expect tab.texts(css(".sums dd"))[3] == "-770.10"
  })
}

test "a mistake in an item is explained, and what was typed stays" with test_tabs {
  play(() => {
    office = open_office("2027-03")
    tab = sheet_tab(office.ann, office.bank("2027-03"))
    (amount, date, problem) = each(
      ("0", "2027-03-01", "Enter an amount that isn't zero, and is less than a trillion."),
      ("5", "2027-04-01", "That date is after this sheet's month."),
      ("5", "0027-03-01", "Enter the year in full."),
      ("5", "2027-03-03", "That date is in the future."),
    )
    add_by_form(tab, "Fee", amount, date)
    expect tab.is_visible(problem) and tab.value("Description") == "Fee"
    expect office.ann.send(Server.sheets.get(office.bank("2027-03"))).open.is_empty()
  })
}

test "tomorrow's date is allowed all day, and the day after's never is" {
  sheet = Sheet { month: day("2027-03-01").year_month() }
  now = day("2027-03-01").start_of_day() + each(0ms, 24h - 1ms)
  expect date_problem(day("2027-03-02"), sheet, now) is none
  expect date_problem(day("2027-03-03"), sheet, now) == "That date is in the future."
}

test "the server refuses a year that isn't written in full, as the date field does" {
  play(() => {
    office = open_office()
    adding = Server.preparing.add_item(office.bank("2026-11"), entry("Fee", 5, "0026-11-01"))
    expect office.ann.send(adding) fails e and e.message == "Enter the year in full."
  })
}

test "an item is added once, whatever the network does" with test_tabs {
  play(() => {
    office = open_office()
    tab = sheet_tab(office.ann, office.bank("2026-11"))
    tab.set_network(each(:lost_request(1), :lost_reply(1), :repeat(5s)))
    add_by_form(tab, "Fee", "25", "2026-11-03")
    wait(45s)
    expect office.ann.send(Server.sheets.get(office.bank("2026-11"))).open.size == 1
  })
}

test "an item that someone else has changed isn't overwritten or removed unseen" {
  play(() => {
    office = open_office()
    (id, fee) = (office.bank("2026-11"), entry("Fee", 25, "2026-11-03"))
    office.ann.send(Server.preparing.add_item(id, fee))
    item_id = office.ann.send(Server.sheets.get(id)).open[0].item.id
    _ = office.cora.send(Server.preparing.edit_item(id, item_id, Edit.of(fee, Entry {
      ..fee,
      amount: 52,
    })))

    expect office.ann.send(Server.preparing.edit_item(id, item_id, Edit.of(fee, Entry {
      ..fee,
      amount: 26,
    }))) fails e and e.code == "changed_elsewhere"

    expect office.ann.send(Server.preparing.remove_item(id, Seen.of(NewItem {
      id: item_id,
      entry: fee,
    }))) fails e and e.code == "changed_elsewhere"
  })
}
