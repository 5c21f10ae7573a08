import tasks
import test_tabs { css }
import server/scenarios
import ./main { play }
import ./office {
  enter_balances, hand_in, invited, month, office_in_january, office_with_old, open_office,
  person_id, rows, signed_in,
}
import ./sheet { Balances }
import ./board
import ./preparing
import ./people

with scenarios

test "a controller adds an account, and then gives it to someone else" with test_tabs {
  play(() => {
    (office, (bo, _)) = (open_office(), invited("bo"))
    tab = office.cora.open_tab("/accounts")
    tab.click("New account")
    tab.type("Number", "1005")
    tab.type("Name", "Petty cash")
    tab.type("Assigned to", "ann")
    tab.click("Add account")
    expect tab.texts(css("tbody td"))[..4] == ["1005", "Petty cash", "ann", "February 2027"]
    expect bo.send(Server.ledger.list()).is_empty()

    tab.click("Edit Petty cash")
    tab.type(css("dialog select"), "bo")
    tab.click("Save")
    expect bo.send(Server.ledger.list()).map(it => it.details.name) == ["Petty cash"]
    expect office.ann.send(Server.ledger.list()).map(it => it.details.name) == ["Bank"]
  })
}

test "an account whose assignee's invitation is withdrawn is assigned to Nobody" with test_tabs {
  play(() => {
    office = office_in_january("2026-11")
    office.cora.send(Server.people.invite("bo", "bo@example.com", :accountant))
    _ = office.add_account("1020", "Cash", person_id(office.cora, "bo"), "2026-11")
    tab = office.cora.open_tab("/people")
    tab.click("Change bo@example.com")
    tab.click("Withdraw the invitation")

    tab.click("Month end")
    expect rows(tab, ".sheets", columns: 3) == ["Bank | 1010 | ann", "Cash | 1020 | Nobody"]
    tab.click("Accounts")
    expect rows(tab, "main", columns: 3) == ["1010 | Bank | ann", "1020 | Cash | Nobody"]
  })
}

test "an account needs a number of its own, a preparer and a recent first month" {
  play(() => {
    (office, (_, auditor_id)) = (open_office(), invited("aldo", :auditor))
    good = Details { number: "2000", name: "Card", assignee_id: office.ann_id }
    expect office.cora.send(
      Server.ledger.add(Details { ..good, number: " 1010" }, month("2027-01"))
    ) fails e and e.message == "Another account has that number."
    for assignee_id in [auditor_id, "nobody"] {
      expect office.cora.send(
        Server.ledger.add(Details { ..good, assignee_id }, month("2027-01"))
      ) fails e and e.message == "Choose someone who can prepare sheets."
    }

    expect office.cora.send(Server.ledger.add(good, month(each("2027-04", "2024-02")))) fails e
      and e.message == "Choose this month, or one in the last three years."
    expect office.ann.send(Server.ledger.add(good, month("2027-03"))) fails e
      and e.kind is :forbidden
    _ = office.cora.send(Server.ledger.add(good, month("2027-03")))
  })
}

test "an account can't be given another's number, even at the same moment" {
  play(() => {
    (office, admin) = (open_office(), signed_in("admin"))
    bank = office.cora.send(Server.ledger.list())[0].details
    card = Details { ..bank, number: "2100", name: "Card" }
    replies = simulate(only: [], () => tasks.map_index(2, i => if i == 0 {
      office.cora.post_call(Server.ledger.add(card, month("2027-01")))
    } else {
      admin.post_call(Server.ledger.update(office.bank_id, Edit.of(bank, card)))
    }))

    expect replies.count(reply => reply.status() == 200) == 1
    expect replies.count(reply => reply.contains("Another account has that number.")) == 1
    expect admin.send(Server.ledger.list()).count(it => it.details.number == "2100") == 1
  })
}

test "an account is closed only once its last item's clearing has been accepted" with test_tabs {
  play(() => {
    office = office_with_old()
    office.clear("2026-11", "Old", "2026-11-10")
    tab = office.cora.open_tab("/accounts")
    tab.click("Close Bank")
    tab.click("Close account")
    expect tab.has_text(css("body"), "This account still has items.")

    office.finish(office.bank("2026-11"))
    tab.reload()
    tab.click("Close Bank")
    tab.click("Close account")
    expect tab.is_visible("Closed")
    december = office.bank("2026-12")
    expect enter_balances(office.ann, december, 0) fails e
      and e.message == "This account has been closed."
    expect office.ann.send(Server.board.get(month("2026-11"))).sheets.size == 1
    board = office.ann.send(Server.board.get(month("2026-12")))
    expect board.sheets.is_empty() and board.waiting.is_empty()

    tab.click("Reopen Bank")
    hand_in(office.ann, december)
    closing = Server.ledger.set_closed(Seen.of(office.cora.send(Server.ledger.list())[0]), true)
    expect office.cora.send(closing) fails e and e.message.contains("waiting for a review")
    expect office.ann.send(closing) fails e and e.kind is :forbidden
  })
}

test "an account can't be closed while its balances differ" with test_tabs {
  play(() => {
    office = open_office("2026-12")
    (id, unequal) = (office.bank("2026-12"), Balances { books: 1_480.00, statement: 1_000.00 })
    _ = office.ann.send(Server.preparing.set_balances(id, Edit.of(none, some(unequal))))
    tab = office.cora.open_tab("/accounts")
    tab.click("Close Bank")
    tab.click("Close account")
    expect office.cora.send(Server.board.get(id.month)).sheets.map(it => it.difference)
      == [some(480.00)]
    expect tab.has_text(
      css("body"),
      "This account can't be closed while the balances on its current sheet differ.",
    )

    equal = Balances { ..unequal, books: 1_000.00 }
    _ = office.ann.send(Server.preparing.set_balances(id, Edit.of(some(unequal), some(equal))))
    tab.reload()
    tab.click("Close Bank")
    tab.click("Close account")
    expect tab.is_visible("Closed")
  })
}

test "a difference that's entered just as its account is closed isn't buried" {
  play(() => {
    office = open_office("2026-12")
    unequal = Edit.of(none, some(Balances { books: 1_000.00, statement: 1_480.00 }))
    bank = Seen.of(office.cora.send(Server.ledger.list())[0])
    closer = each(0, 1)
    replies = simulate(only: [], () => tasks.map_index(2, i => if i == closer {
      office.cora.post_call(Server.ledger.set_closed(bank, true))
    } else {
      office.ann.post_call(Server.preparing.set_balances(office.bank("2026-12"), unequal))
    }))

    expect replies.count(reply => reply.status() == 200) == 1
    expect replies[closer].contains("sheet differ.")
      or replies[1 - closer].contains("This account has been closed.")
  })
}
