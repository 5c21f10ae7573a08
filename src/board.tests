import test_tabs { css }
import server/scenarios
import ./main { play }
import ./office {
  entry, hand_in, invited, office_in_january, office_with_look_alike, rows, seen, sheet_tab,
  signed_in,
}
import ./preparing
import ./review

with scenarios

test "the board shows each account's month, and what's waiting for each person" with test_tabs {
  play(() => {
    (office, (bo, bo_id)) = (office_with_look_alike(), invited("bo"))
    office.ann.send(
      Server.preparing.add_item(office.bank("2026-11"), entry("Fee", -25, "2026-11-30"))
    )
    hand_in(office.ann, office.bank("2026-11"))
    cash = office.add_account("1020", "Cash", bo_id, "2026-11")
    hand_in(bo, cash)
    office.cora.send(Server.review.accept(seen(bo, cash)))
    _ = office.add_account("2100", "Card", office.ann_id, "2026-09")
    _ = office.add_account("2200", "Loan", office.ann_id, "2027-01")

    tab = office.cora.open_tab("/")
    expect tab.is_visible("Where each account stands for December 2026")
    expect tab.texts(css(".stats dd")) == ["0 of 3", "0", "1", "2"]
    tab.type("Month", "November 2026")
    expect tab.texts(css(".stats dd")) == ["1 of 3", "1", "0", "1"]
    expect rows(tab, ".sheets", columns: 7) == [
      "Bank 1 look-alike | 1010 | ann | Handed in | 455.00 | 2 | 182 days",
      "Cash | 1020 | bo | Accepted | 0.00 | 0 | –",
      "Card | 2100 | ann | In preparation Still on September 2026 | – | 0 | –",
    ]
    expect tab.texts(css(".waiting li")) == ["Bank Review November 2026 1 look-alike"]

    tab.click("Earlier month")
    tab.click("Earlier month")
    expect tab.texts(css(".stats dd")) == ["0 of 1", "0", "1", "0"]

    anns = office.ann.open_tab("/")
    expect anns.texts(css(".waiting li")) == ["Card Prepare September 2026"]
    expect rows(anns, ".sheets", columns: 1) == ["Bank 1 look-alike", "Card"]
  })
}

test "a returned sheet waits for its preparer, and counts as being prepared" with test_tabs {
  play(() => {
    office = office_in_january("2026-11")
    id = office.bank("2026-11")
    office.enter("2026-11", "Old", "2026-06-01")
    hand_in(office.ann, id)
    office.cora.send(Server.review.send_back(seen(office.cora, id), "Say what it is."))

    anns = office.ann.open_tab("/?month=2026-11")
    expect anns.texts(css(".waiting li")) == ["Bank Put right November 2026"]
    coras = office.cora.open_tab("/?month=2026-11")
    expect not coras.is_visible("Waiting for you")
    expect coras.texts(css(".stats dd")) == ["0 of 1", "0", "1", "0"]
    expect rows(coras, ".sheets", columns: 7)
      == ["Bank | 1010 | ann | Returned | 480.00 | 1 | 182 days"]
  })
}

test "an account that's behind has its oldest age counted to the end of the board's month"
    with test_tabs {
  play(() => {
    office = office_in_january("2026-11")
    office.enter("2026-11", "Deposit", "2026-11-15")
    office.finish(office.bank("2026-11"))
    card = office.add_account("2100", "Card", office.ann_id, "2026-01")
    office.ann.send(Server.preparing.add_item(card, entry("Hotel", -240, "2026-01-15")))

    tab = office.cora.open_tab("/")
    expect rows(tab, ".sheets", columns: 7) == [
      "Bank | 1010 | ann | In preparation | – | 1 | 46 days",
      "Card | 2100 | ann | In preparation Still on January 2026 | – | 1 | 350 days",
    ]
    expect tab.texts(css(".age.band-1")) == ["46 days"]
    expect tab.texts(css(".age.band-4")) == ["350 days"]
    for _ in 0..2 { tab.click("Oldest at month end") }
    expect rows(tab, ".sheets", columns: 1) == ["Card", "Bank"]

    tab.type("Month", "November 2026")
    expect tab.texts(css(".age")) == ["319 days", "15 days"]
    tab.type("Month", "January 2026")
    expect tab.texts(css(".age")) == ["16 days"]
    expect sheet_tab(office.cora, card).texts(css(".age")) == ["16 days"]
    expect office.list_by_age() == ["Hotel -240.00 at 359", "Deposit 480.00 at 55"]
  })
}

test "one that's behind counts from a look-alike's oldest date, and has no age without items"
    with test_tabs {
  play(() => {
    office = office_with_look_alike()
    _ = office.add_account("2100", "Card", office.ann_id, "2026-01")

    card = "Card | 2100 | ann | In preparation Still on January 2026 | – | 0 | –"
    tab = office.cora.open_tab("/?month=2026-11")
    expect rows(tab, ".sheets", columns: 7)
      == ["Bank 1 look-alike | 1010 | ann | In preparation | – | 1 | 182 days", card]
    tab.click("Later month")
    expect rows(tab, ".sheets", columns: 7) == [
      "Bank 1 look-alike | 1010 | ann | In preparation Still on November 2026 | – | 1 | 213 days",
      card,
    ]
  })
}

test "a new server tells its admin how to begin" with test_tabs {
  play(() => {
    tab = signed_in("admin").open_tab("/")
    tab.click("Set up accounts")
    expect tab.is_visible("There are no accounts for you yet.")
  })
}

test "“Month end” leads back to the board" with test_tabs {
  play(() => {
    tab = signed_in("admin").open_tab("/accounts")
    tab.click("Month end")
    expect tab.address() == "/" and tab.texts(css("h1")) == ["Month end"]
  })
}
