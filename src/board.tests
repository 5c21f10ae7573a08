import test_tabs { css }
import server/scenarios
import ./account { signed_in }
import ./item { entry }
import ./main { play }
import ./office { hand_in, rows, seen }
import ./people { invited }
import ./rulings { office_with_look_alike }
import ./preparing
import ./review

with scenarios

test "the board shows each account's month, and what's waiting for each person" with test_tabs {
  play(() => {
    (office, (bo, bo_id)) = (office_with_look_alike(), invited("bo"))
    office.ann.send(
      Server.preparing.add_item(office.bank("2026-12"), entry("Fee", -25, "2026-12-31"))
    )
    hand_in(office.ann, office.bank("2026-12"))
    cash = office.add_account("1020", "Cash", bo_id, "2026-12")
    hand_in(bo, cash)
    office.cora.send(Server.review.accept(seen(bo, cash)))
    _ = office.add_account("2100", "Card", office.ann_id, "2026-10")
    _ = office.add_account("2200", "Loan", office.ann_id, "2027-03")

    tab = office.cora.open_tab("/")
    expect tab.is_visible("Where each account stands for February 2027")
    expect tab.texts(css(".stats dd")) == ["0 of 3", "0", "0", "3"]
    tab.type("Month", "December 2026")
    expect tab.texts(css(".stats dd")) == ["1 of 3", "1", "0", "1"]
    expect rows(tab, ".sheets", columns: 7) == [
      "Bank 1 look-alike | 1010 | ann | Handed in | 455.00 | 2 | 213 days",
      "Cash | 1020 | bo | Accepted | 0.00 | 0 | –",
      "Card | 2100 | ann | In preparation Still on October 2026 | – | 0 | –",
    ]
    expect tab.texts(css(".waiting li")) == ["Bank Review December 2026 1 look-alike"]

    tab.click("Earlier month")
    tab.click("Earlier month")
    expect tab.texts(css(".stats dd")) == ["0 of 1", "0", "1", "0"]

    anns = office.ann.open_tab("/")
    expect anns.texts(css(".waiting li")) == ["Card Prepare October 2026"]
    expect rows(anns, ".sheets", columns: 1) == ["Bank 1 look-alike", "Card"]
  })
}

test "a new server tells its admin how to begin" with test_tabs {
  play(() => {
    tab = signed_in("admin").open_tab("/")
    tab.click("Set up accounts")
    expect tab.is_visible("There are no accounts for you yet.")
  })
}
