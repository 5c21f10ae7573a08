// Scenes for the search boxes over the board, the accounts and the list by age.
import test_tabs { BrowserTab, css, wait }
import server/scenarios
import ./main { play }
import ./office { hand_in, Office, office_in_january }

with scenarios

// Bank has had November accepted, Cash has handed it in, and Card is still on January.
fn office_of_three() -> Office {
  office = office_in_january("2026-11", day: 9)
  office.finish(office.bank("2026-11"))
  hand_in(office.ann, office.add_account("1020", "Cash", office.ann_id, "2026-11"))
  _ = office.add_account("2100", "Card", office.ann_id, "2026-01")
  office
}

// Returns the links in the rows that a search finds.
fn found(tab: BrowserTab, words: Str) -> List<Text> {
  tab.type(css("input[type=search]"), words)
  wait(1s)
  tab.texts(css("tbody a"))
}

test "the board and the accounts are searched by a status or a month, as it's shown"
    with test_tabs {
  play(() => {
    tab = office_of_three().cora.open_tab("/?month=2026-11")
    expect found(tab, "Handed in") == ["Cash"]
    expect found(tab, "In preparation") == ["Card"]
    expect found(tab, "January") == ["Card"]

    // The other rows are about November, but don't say so.
    expect found(tab, "November").is_empty()

    tab.click("Accounts")
    expect found(tab, "January") == ["Card"]
    expect found(tab, "January 2026") == ["Card"]
    expect found(tab, "December 2026") == ["Bank"]
  })
}
