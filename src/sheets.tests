import calls { Edit }
import test_tabs { css }
import server/scenarios
import ./ageing
import ./board
import ./carried
import ./ledger
import ./main { play }
import ./office {
  enter_balances, entry, hand_in, history_lines, invited, Office, office_with_old, open_office,
  review_tab, rows, rule_from, seen, sheet_tab,
}
import ./preparing
import ./review

with scenarios

test "the history shows who did what, including a date that was changed" with test_tabs {
  play(() => {
    office = open_office()
    (ann, id, deposit) = (office.ann, office.bank("2026-11"), entry("Deposit", 480, "2026-06-01"))
    ann.send(Server.preparing.add_item(id, deposit))
    item_id = ann.send(Server.sheets.get(id)).open[0].item.id
    _ = ann.send(
      Server.preparing.edit_item(id, item_id, Edit.of(deposit, entry("Deposit", 480, "2026-11-01")))
    )
    hand_in(ann, id)
    office.cora.send(Server.review.send_back(seen(ann, id), "It's older."))
    hand_in(ann, id)

    tab = sheet_tab(office.cora, id)
    tab.type("Your comment", "Why November?")
    tab.click("Comment")
    expect tab.count(css(".history li")) == 6
    tab.click("Show 1 earlier")
    expect history_lines(tab) == [
      "cora commented: Why November?",
      "ann handed the sheet in",
      "cora returned the sheet: It's older.",
      "ann handed the sheet in",
      "ann entered 10,480.00 for the books and 10,000.00 for the statement",
      "ann changed “Deposit” (480.00) from Jun 1, 2026 to “Deposit” (480.00) from Nov 1, 2026",
      "ann added “Deposit” (480.00) from Jun 1, 2026",
    ]
  })
}

test "the history tells of a clearing, a note and a paste, and of undoing each" with test_tabs {
  play(() => {
    office = office_with_old()
    office.clear("2026-11", "Old", "2026-11-10")
    tab = sheet_tab(office.ann, office.bank("2026-11"))
    tab.click("Reopen Old")
    for note in ["Chased", ""] {
      tab.click("Note on Old")
      tab.type("What's being done about it?", note)
      tab.click("Save note")
    }

    tab.click("Paste rows")
    tab.type("Rows", "Fee\t-15.00\t2026-11-30")
    tab.click("Add items")
    tab.click("Remove Fee")
    tab.click("Remove")
    expect history_lines(tab).reversed() == [
      "ann cleared “Old” (480.00): Credited",
      "ann reopened “Old” (480.00)",
      "ann noted on “Old” (480.00): Chased",
      "ann removed the note on “Old” (480.00)",
      "ann pasted 1 item",
      "ann removed “Fee” (-15.00) from Nov 30, 2026",
    ]
  })
}

test "the history tells of a ruling on a whole item, its withdrawal, and taking the sheet back"
    with test_tabs {
  play(() => {
    office = office_with_old()
    office.clear("2026-11", "Old", "2026-11-10")
    office.enter("2026-11", "New", "2026-11-20")
    coras = review_tab(office, "2026-11")
    _ = rule_from(coras, "New")
    coras.click("Withdraw the ruling on Old")
    anns = sheet_tab(office.ann, office.bank("2026-11"))
    anns.click("Take back")
    expect rows(anns, ".open-items") == ["New New | Nov 20, 2026 | 182 days combined | 480.00"]
    expect history_lines(anns)[..3].reversed() == [
      "cora ruled that “Old” (480.00) was really settled: It's on page 2.",
      "cora withdrew the ruling on “Old” (480.00)",
      "ann took the sheet back",
    ]
  })
}

test "a comment doesn't make a reviewer a preparer, and an auditor can't leave one" {
  play(() => {
    (office, (aldo, _)) = (open_office(), invited("aldo", :auditor))
    id = office.bank("2026-11")
    office.cora.send(Server.sheets.comment(id, "By Friday, please."))
    office.finish(id)
    office.cora.send(Server.sheets.comment(id, "Thanks."))
    expect aldo.send(Server.sheets.comment(id, "Hello.")) fails e and e.kind is :forbidden
    expect aldo.send(Server.sheets.get(office.bank("2026-12"))).history.events.is_empty()
  })
}

test "comments can't make an accepted sheet too large to open" {
  set_time_limit(2m)
  play(() => {
    office = open_office()
    id = office.bank("2026-11")
    office.finish(id)
    for _ in 0..200 {
      office.ann.send(Server.sheets.comment(id, "x".repeat(1_000)))
    }

    expect office.cora.post_call(Server.sheets.get(id)).body.size < 150_000
  })
}

test "a long history is shown a page at a time, and nothing in it is lost" with test_tabs {
  set_time_limit(2m)
  play(() => {
    office = open_office()
    id = office.bank("2026-11")
    office.finish(id)
    for number in 1..=200 { office.ann.send(Server.sheets.comment(id, "{number}")) }
    tab = sheet_tab(office.cora, id)
    expect tab.is_visible("Accepted by cora on Mar 1, 2027. It can no longer change.")
    tab.click("Show 94 earlier")
    tab.click("Show earlier")

    // A new line moves each page's edge.
    tab.type("Your comment", "Enough.")
    tab.click("Comment")
    tab.click("Show earlier")
    lines = history_lines(tab)
    expect lines[0] == "cora commented: Enough." and not tab.is_visible("Show earlier")
    expect lines[1..201] == List.filled_by(200, i => "ann commented: {200 - i}")
    expect lines[201..] == [
      "cora accepted the sheet",
      "ann handed the sheet in",
      "ann entered 10,000.00 for the books and 10,000.00 for the statement",
    ]
  })
}

// What a preparer can do any number of times, and leave the sheet as it was.
type Churn = comment | note | balances | hand_in

fn churn(office: Office, id: SheetId, item_id: Str, kind: Churn) {
  ann = office.ann
  for _ in 0..55 {
    match kind {
      :comment => for text in ["One", "Two"] { ann.send(Server.sheets.comment(id, text)) }
      :note => {
        _ = ann.send(Server.carried.set_note(id, item_id, Edit.of(none, some("Chased"))))
        _ = ann.send(Server.carried.set_note(id, item_id, Edit.of(some("Chased"), none)))
      }
      :balances => {
        enter_balances(ann, id, 1)
        enter_balances(ann, id, 2)
      }
      :hand_in => {
        hand_in(ann, id)
        ann.send(Server.review.take_back(seen(ann, id)))
      }
    }
  }
}

fn reply_sizes(office: Office, id: SheetId) -> List<Int> {
  replies = [
    office.cora.post_call(Server.sheets.get(id)),
    office.cora.post_call(Server.board.get(none)),
    office.cora.post_call(Server.ageing.report()),
    office.cora.post_call(Server.ledger.list()),
  ]
  expect replies.all(reply => reply.status() == 200)
  replies.map(reply => Int(reply.body.size))
}

test "no screen's reply goes on growing as a sheet is worked on" {
  set_time_limit(5m)
  play(() => {
    office = office_with_old()
    (id, kind) = (office.bank("2026-11"), each(Churn.all))
    item_id = office.id_of(id, "Old")
    churn(office, id, item_id, kind)
    before = reply_sizes(office, id)
    churn(office, id, item_id, kind)

    // A time is written shorter if it ends in zeros.
    for i, size in reply_sizes(office, id) { expect size <= before[i] + 100 }
  })
}
