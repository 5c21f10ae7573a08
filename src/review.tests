import calls { Edit }
import tasks
import test_tabs { css }
import server/scenarios { kill, start, wait }
import ./ledger
import ./main { play }
import ./office {
  add_by_form, enter_balances, entry, invited, open_office, rows, seen, sheet_tab, signed_in,
}
import ./preparing
import ./people

with scenarios

test "a sheet is handed in, returned, put right and accepted, and its items carry forward"
    with test_tabs {
  play(() => {
    office = open_office()
    id = office.bank("2026-11")
    enter_balances(office.ann, id, 480.00)
    (ann, cora) = (sheet_tab(office.ann, id), sheet_tab(office.cora, id))
    expect ann.is_disabled("Hand in") and not cora.is_visible("Add item")
    add_by_form(ann, "Misc", "480", "2026-06-01")
    ann.click("Hand in")
    expect not ann.is_visible("Add item") and not ann.is_visible("Accept")

    cora.reload()
    cora.click("Return")
    cora.type("What needs to change?", "Say what it is.")
    cora.click("Return sheet")
    wait(15s)
    expect ann.is_visible("cora returned this sheet: Say what it is.")
    ann.click("Edit Misc")
    ann.type("Description", "Deposit")
    ann.click("Save item")
    ann.click("Hand in")

    cora.reload()
    cora.click("Accept")
    expect cora.has_text(css("dialog"), "1 open item of 480.00 in all will carry forward")
    cora.click("Accept for good")
    expect cora.is_visible("Accepted by cora on Mar 1, 2027. It can no longer change.")
    cora.click("Later month")
    expect rows(cora, ".open-items") == ["Deposit | Jun 1, 2026 | 213 days | 480.00"]
  })
}

test "a sheet isn't handed in without balances, a cent off, or before its month's last day" {
  play(() => {
    office = open_office("2027-03")
    (ann, id) = (office.ann, office.bank("2027-03"))
    expect ann.send(Server.review.hand_in(seen(ann, id))) fails e
      and e.message.contains("Enter the two balances")
    enter_balances(ann, id, each(0.01, -0.01))
    expect ann.send(Server.review.hand_in(seen(ann, id))) fails e
      and e.message.contains("don't add up")
    enter_balances(ann, id, 0)
    expect ann.send(Server.review.hand_in(seen(ann, id))) fails e
      and e.message.contains("month's last day")
  })
}

test "a controller who has touched a sheet can't accept it, but another can" with test_tabs {
  play(() => {
    office = open_office()
    (ann, cora, id) = (office.ann, office.cora, office.bank("2026-11"))
    enter_balances(cora, id, 5)
    enter_balances(ann, id, 0)
    ann.send(Server.review.hand_in(seen(ann, id)))
    expect not sheet_tab(cora, id).is_visible("Accept")
    expect cora.send(Server.review.accept(seen(cora, id))) fails e
      and e.message == "You prepared this sheet, so another controller has to review it."
    signed_in("admin").send(Server.review.accept(seen(cora, id)))
  })
}

test "a controller is warned before they work on someone else's sheet" with test_tabs {
  play(() => {
    office = open_office()
    tab = sheet_tab(office.cora, office.bank("2026-11"))
    expect tab.has_text(css(".next-step"), "If you change it, someone else will have to accept it.")
    tab.click("Work on it anyway")
    add_by_form(tab, "Fee", "25", "2026-11-03")
    expect tab.is_visible("Account 1010 · Prepared by cora")
  })
}

test "saving the balances as they were doesn't make a controller a preparer" {
  play(() => {
    office = open_office()
    id = office.bank("2026-11")
    for person in [office.ann, office.cora] { enter_balances(person, id, 0) }
    office.finish(id)
  })
}

test "an accountant can't accept a sheet, even after a promotion or a new assignment" {
  play(() => {
    (office, (bo, bo_id)) = (open_office(), invited("bo"))
    (ann, id) = (office.ann, office.bank("2026-11"))
    enter_balances(ann, id, 0)
    ann.send(Server.review.hand_in(seen(ann, id)))
    details = office.cora.send(Server.ledger.list())[0].details
    _ = office.cora.send(Server.ledger.update(id.account_id, Edit.of(details, ledger.Details {
      ..details,
      assignee_id: bo_id,
    })))

    expect bo.send(Server.review.accept(seen(bo, id))) fails e
      and e.message == "Only a controller can review a sheet."
    signed_in("admin").send(Server.people.set_role(office.ann_id, :controller))
    expect signed_in("ann").send(Server.review.accept(seen(bo, id))) fails e
      and e.message.contains("You prepared")
  })
}

test "a sheet that was taken back and changed isn't accepted from an old screen" {
  play(() => {
    office = open_office()
    (ann, cora, id) = (office.ann, office.cora, office.bank("2026-11"))
    enter_balances(ann, id, 0)
    ann.send(Server.review.hand_in(seen(ann, id)))
    accepting = Server.review.accept(seen(cora, id))
    expect ann.send(Server.preparing.add_item(id, entry("Plug", 8_000, "2026-11-30"))) fails e
      and e.message.contains("take it back first")
    expect cora.send(Server.review.take_back(seen(cora, id))) fails e and e.kind is :forbidden

    ann.send(Server.review.take_back(seen(ann, id)))
    expect cora.send(accepting) fails e and e.message == "This sheet isn't waiting for a review."
    ann.send(Server.preparing.add_item(id, entry("Plug", 8_000, "2026-11-30")))
    enter_balances(ann, id, 8_000)
    ann.send(Server.review.hand_in(seen(ann, id)))
    expect cora.send(accepting) fails e and e.code == "changed_elsewhere"
  })
}

test "if two controllers decide as the preparer takes a sheet back, just one of them succeeds" {
  play(() => {
    simulate(only: [], () => {
      office = open_office()
      id = office.bank("2026-11")
      enter_balances(office.ann, id, 0)
      office.ann.send(Server.review.hand_in(seen(office.ann, id)))
      version = seen(office.ann, id)
      attempts = [
        (office.cora, Server.review.accept(version)),
        (signed_in("admin"), Server.review.send_back(version, "Not yet.")),
        (office.ann, Server.review.take_back(version)),
      ]
      statuses = tasks.map_index(3, i => attempts[i].0.post_call(attempts[i].1).status())
      expect statuses.sorted() == [200, 403, 403]
      expect office.ann.send(Server.sheets.get(id)).months.size
        == if statuses[0] == 200 { 2 } else { 1 }
    })
  })
}

test "if an item is added as a sheet is handed in, just one of those succeeds" {
  play(() => {
    office = open_office()
    id = office.bank("2026-11")
    enter_balances(office.ann, id, 0)
    attempts = [
      (office.ann, Server.review.hand_in(seen(office.ann, id))),
      (office.cora, Server.preparing.add_item(id, entry("Late", 5, "2026-11-30"))),
    ]
    replies =
      simulate(only: [], () => tasks.map_index(2, i => attempts[i].0.post_call(attempts[i].1)))
    sheet = office.ann.send(Server.sheets.get(id))
    if replies[0].status() == 200 {
      expect replies[1].contains("take it back first")
      expect sheet.status is :handed_in and sheet.open.is_empty()
    } else {
      expect replies[0].text_at("code") == "changed_elsewhere" and replies[1].status() == 200
      expect sheet.status is :draft and sheet.open.size == 1
    }
  })
}

test "a sheet is accepted once, with its items carried, even if the server crashes or its disk fails" {
  play(() => {
    office = open_office()
    id = office.bank("2026-11")
    office.ann.send(Server.preparing.add_item(id, entry("Deposit", 480, "2026-06-01")))
    enter_balances(office.ann, id, 480)
    office.ann.send(Server.review.hand_in(seen(office.ann, id)))
    same_call = office.cora.with_header("idempotency-key", "accepting")
    accepting = Server.review.accept(seen(office.cora, id))
    _ = simulate(() => same_call.post_call(accepting))
    same_call.send(accepting)
    kill()
    start([])
    december = office.ann.send(Server.sheets.get(office.bank("2026-12")))
    expect december.months.size == 2
    expect december.open.map(line => line.item.entry) == [entry("Deposit", 480, "2026-06-01")]
  })
}
