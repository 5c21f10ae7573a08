// Scenes in which one carried item gets a note, or is cleared or reopened.
import csv
import tasks
import test_tabs { css }
import server/scenarios
import ./main { play }
import ./office {
  clearing_on, enter_balances, entry, history_lines, month, office_with_old, office_with_rest, rows,
  seen, sheet_tab,
}
import ./sheet { NewItem }
import ./sheets
import ./board
import ./review

with scenarios

// ## Whole items

test "a carried item gets a note, is cleared and reopened, and stays until a clearing is accepted"
    with test_tabs {
  play(() => {
    office = office_with_old()
    tab = sheet_tab(office.ann, office.bank("2026-11"))
    expect not tab.is_visible("Edit Old") and not tab.is_visible("Remove Old")
    tab.click("Note on Old")
    tab.type("What's being done about it?", "Asked the bank.")
    tab.click("Save note")
    expect rows(tab, ".open-items") == ["Old Asked the bank. | Jun 1, 2026 | 182 days | 480.00"]

    tab.click("Clear Old")
    tab.type("How it cleared", "Credited")
    tab.type("Cleared on", "2026-11-10")
    tab.click("Mark cleared")
    expect rows(tab, ".cleared-items") == ["Old Credited | Nov 10, 2026 | 162 days | 480.00"]
    expect tab.is_visible("This sheet has no open items.")
      and tab.texts(css(".sums dd"))[3] == "0.00"

    tab.click("Reopen Old")
    expect tab.texts(css(".sums dd"))[3] == "480.00" and not tab.is_visible("Cleared this month")
    office.finish(office.bank("2026-11"))
    tab.click("Later month")
    expect rows(tab, ".open-items") == ["Old | Jun 1, 2026 | 213 days | 480.00"]
  })
}

test "an accepted item can't be edited or removed, on its own sheet or a later one" {
  play(() => {
    office = office_with_old()
    item_id = office.id_of(office.bank("2026-11"), "Old")
    (id, person) = (office.bank(each("2026-10", "2026-11")), each(office.ann, office.cora))
    accepted = entry("Old", 480, "2026-06-01")
    younger = Edit.of(accepted, entry("Old", 480, "2026-10-31"))
    expect person.send(Server.preparing.edit_item(id, item_id, younger)) fails e
      and e.message.contains("has been accepted")
    expect person.send(Server.preparing.remove_item(id, Seen.of(NewItem {
      id: item_id,
      entry: accepted,
    }))) fails e and e.message.contains("has been accepted")
  })
}

test "an item is cleared once, on a day in its sheet's month" {
  play(() => {
    office = office_with_old()
    item_id = office.id_of(office.bank("2026-11"), "Old")
    (ann, id) = (office.ann, office.bank("2026-11"))
    expect ann.send(clearing_on(id, item_id, "2026-05-31")) fails e
      and e.message.contains("The earliest day for this sheet is November 1, 2026.")
    expect ann.send(clearing_on(id, item_id, "2026-12-01")) fails e
      and e.message.contains("after this sheet's month")
    expect ann.send(clearing_on(id, "other", "2026-11-30")) fails e and e.kind is :not_found
    ann.send(clearing_on(id, item_id, "2026-11-30"))
    expect ann.send(clearing_on(id, item_id, "2026-11-29")) fails e
      and e.message.contains("already")
    office.finish(id)
    expect ann.send(Server.sheets.get(office.bank("2026-12"))).open.is_empty()
  })
}

test "a clearing can't be dated before its sheet's month" with test_tabs {
  play(() => {
    office = office_with_old()
    tab = sheet_tab(office.ann, office.bank("2026-11"))
    tab.click("Clear Old")
    tab.type("How it cleared", "Credited in June")
    tab.type("Cleared on", each("2026-06-01", "2026-10-31"))
    tab.click("Mark cleared")
    expect tab.is_visible(
      "The earliest day for this sheet is November 1, 2026. If it cleared before then, say so under “How it cleared”."
    )

    tab.type("Cleared on", "2026-11-01")
    tab.click("Mark cleared")
    expect rows(tab, ".cleared-items") == ["Old Credited in June | Nov 1, 2026 | 153 days | 480.00"]
  })
}

// ## Parts

test "a part is cleared, and the rest stays open at its age" {
  play(() => {
    office = office_with_old()
    (ann, id) = (office.ann, office.bank("2026-11"))
    office.clear("2026-11", "Old", "2026-11-10", amount: "300.00")
    expect office.open_on("2026-11") == ["Old 180.00 of 480.00 at 182"]
    expect office.cleared_on("2026-11") == ["Old 300.00 of 480.00 at 162"]
    summary = office.cora.send(Server.board.get(month("2026-11"))).sheets[0]
    expect summary.open_count == 1 and summary.look_alike_count == 0
    expect office.list_by_age() == ["Old 180.00 at 222", "Old 300.00 at 222, cleared"]

    enter_balances(ann, id, 480.00)
    expect ann.send(Server.review.hand_in(seen(ann, id))) fails e and e.message.contains("add up")
    enter_balances(ann, id, 180.00)
    ann.send(Server.review.hand_in(seen(ann, id)))
    office.cora.send(Server.review.accept(seen(ann, id)))
    expect office.list_by_age() == ["Old 180.00 at 222"]
    expect csv.rows(ann.get("/open-items.csv").body, ',')[1].join("|")
      == "1010 Bank|ann|Old|180.00|2026-06-01|222|222|Over 180 days|Accepted as open|480.00"
    expect office.open_on("2026-12") == ["Old 180.00 of 480.00 at 213"]
    expect office.open_on("2026-10") == ["Old 480.00 at 152"]
  })
}

test "an amount that can't be cleared is refused, with how much is open" {
  play(() => {
    office = office_with_old()
    for amount in ["0.00", "-5.00", "1.005", "480.01", "", "+5", "12,50", "1e2", "1000000000000"] {
      expect office.clear("2026-11", "Old", "2026-11-10", amount: amount) fails e
        and e.message
          == "480.00 is open, so enter from 0.01 to 480.00, with no sign and up to two decimals."
    }

    // The page never sends a sign, but a script could.
    id = office.bank("2026-11")
    negative =
      Server.carried.clear(id, office.id_of(id, "Old"), some(-5.00), id.month.last_day(), "Paid")
    expect office.ann.send(negative) fails e and e.message.starts_with("480.00 is open")

    expect office.clear("2026-11", "Old", "2026-10-31", amount: "300.00") fails e
      and e.message.contains("The earliest day for this sheet is November 1, 2026.")
    expect office.open_on("2026-11") == ["Old 480.00 at 182"]
  })
}

test "a later sheet can clear no more than is left" {
  play(() => {
    office = office_with_rest()
    expect office.clear("2026-12", "Old", "2026-12-03", amount: each("180.01", "480.00")) fails e
      and e.message.starts_with("180.00 is open")
    office.clear("2026-12", "Old", "2026-12-03", amount: "180.00")
    office.finish(office.bank("2026-12"))
    expect office.open_on("2027-01").is_empty() and office.list_by_age().is_empty()
  })
}

test "a part takes its item's sign" {
  play(() => {
    office = office_with_old(others: [("Cheque", -1_250.00)])
    expect office.clear("2026-11", "Cheque", "2026-11-10", amount: "-250.00") fails e
      and e.message.starts_with("-1,250.00 is open, so enter from 0.01 to 1,250.00,")
    office.clear("2026-11", "Cheque", "2026-11-10", amount: "250.00")
    expect office.open_on("2026-11")[1] == "Cheque -1000.00 of -1250.00 at 121"
    expect office.cleared_on("2026-11") == ["Cheque -250.00 of -1250.00 at 101"]
  })
}

test "an item has one clearing on a sheet, which can be undone" with test_tabs {
  play(() => {
    office = office_with_old()
    office.clear("2026-11", "Old", "2026-11-10", amount: "300.00")
    expect office.clear("2026-11", "Old", "2026-11-12", amount: "50.00") fails e
      and e.message.contains("Reopen it, and enter their sum.")
    tab = sheet_tab(office.ann, office.bank("2026-11"))
    tab.click("Reopen Old")
    expect office.open_on("2026-11") == ["Old 480.00 at 182"]

    office.clear("2026-11", "Old", "2026-11-10", amount: "480.00")
    expect office.cleared_on("2026-11") == ["Old 480.00 at 162"]
    tab.reload()
    expect history_lines(tab) == [
      "ann cleared “Old” (480.00): Credited",
      "ann reopened 300.00 of “Old” (480.00), leaving 480.00 open",
      "ann cleared 300.00 of “Old” (480.00), leaving 180.00: Credited",
    ]
  })
}

test "an old screen can't undo a part whose amount has changed since" {
  play(() => {
    office = office_with_old()
    (ann, id) = (office.ann, office.bank("2026-11"))
    office.clear("2026-11", "Old", "2026-11-10", amount: "300.00")
    line = copy ann.send(Server.sheets.get(id)).cleared[0]
    ann.send(Server.carried.reopen(id, line.item.id, Seen.of(line.clearing)))
    office.clear("2026-11", "Old", "2026-11-10", amount: "350.00")
    expect ann.send(Server.carried.reopen(id, line.item.id, Seen.of(line.clearing))) fails _
    expect office.open_on("2026-11") == ["Old 130.00 of 480.00 at 182"]
  })
}

test "of two people who clear a part at once, one does, and has then prepared the sheet" {
  play(() => {
    office = office_with_old()
    id = office.bank("2026-11")
    (item_id, people) = (office.id_of(id, "Old"), [copy office.ann, copy office.cora])
    clearing = clearing_on(id, item_id, "2026-11-10", amount: "300.00")
    statuses =
      simulate(only: [], () => tasks.map_index(2, i => people[i].post_call(clearing).status()))
    expect statuses.sorted() == [200, 400]
    expect office.open_on("2026-11") == ["Old 180.00 of 480.00 at 182"]
    expect office.ann.send(Server.sheets.get(id)).preparers
      == [if statuses[0] == 200 { "ann" } else { "cora" }]
  })
}

test "the form starts with all that's open, and says so if the amount won't do" with test_tabs {
  play(() => {
    office = office_with_rest()
    tab = sheet_tab(office.ann, office.bank("2026-12"))
    tab.click("Clear Old")
    expect tab.value("Amount cleared") == "180.00"
    tab.type("How it cleared", "Second payment")
    tab.type("Cleared on", "2026-12-03")
    for amount in ["180.01", "0.00", "-5.00", "1.005", ""] {
      tab.type("Amount cleared", amount)
      tab.click("Mark cleared")
      expect tab.texts(css(".field-error"))
        == ["180.00 is open, so enter from 0.01 to 180.00, with no sign and up to two decimals."]
    }

    tab.type("Amount cleared", "80")
    tab.click("Mark cleared")
    expect office.open_on("2026-12") == ["Old 100.00 of 480.00 at 213"]
    expect tab.is_visible("ann cleared 80.00 of “Old” (480.00), leaving 100.00: Second payment")
  })
}

test "each sheet shows what's open of an item, and the parts that have been cleared from it"
    with test_tabs {
  play(() => {
    office = office_with_old()
    office.clear("2026-11", "Old", "2026-11-10", amount: "300.00")
    tab = sheet_tab(office.ann, office.bank("2026-11"))
    expect not tab.is_visible("Clear Old") and tab.texts(css(".sums dd"))[3] == "180.00"
    tab.click("Note on Old")
    expect tab.is_visible("Old: 180.00 of 480.00, from Jun 1, 2026")
    tab.type("What's being done about it?", "Chased.")
    tab.click("Save note")
    part = "300.00 cleared on Nov 10, 2026: Credited"
    expect rows(tab, ".open-items")
      == ["Old Chased. {part} | Jun 1, 2026 | 182 days | 180.00 of 480.00"]
    expect rows(tab, ".cleared-items")
      == ["Old Credited | Nov 10, 2026 | 162 days | 300.00 of 480.00"]

    office.finish(office.bank("2026-11"))
    tab.click("Earlier month")
    expect rows(tab, ".open-items") == ["Old New | Jun 1, 2026 | 152 days | 480.00"]
    tab.visit("/accounts/{office.bank_id}/2026-12")
    expect rows(tab, ".open-items") == ["Old {part} | Jun 1, 2026 | 213 days | 180.00 of 480.00"]

    tab.click("Clear Old")
    tab.type("How it cleared", "Paid off")
    tab.type("Cleared on", "2026-12-03")
    tab.click("Mark cleared")
    expect tab.is_visible("This sheet has no open items.")
    expect rows(tab, ".cleared-items")
      == ["Old Paid off {part} | Dec 3, 2026 | 185 days | 180.00 of 480.00"]
  })
}
