// Scenes for the search boxes over the board, the accounts and the list by age.
import calls { Seen }
import test_tabs { BrowserTab, css, wait }
import server/scenarios
import ./main { play }
import ./office { hand_in, Office, office_in_january, seen }
import ./ledger
import ./review

with scenarios

// Bank has had November accepted, Cash has handed it in, and Card is still on January.
fn office_of_three() -> Office {
  office = office_in_january("2026-11")
  office.finish(office.bank("2026-11"))
  hand_in(office.ann, office.add_account("1020", "Cash", office.ann_id, "2026-11"))
  _ = office.add_account("2100", "Card", office.ann_id, "2026-01")
  office
}

// Returns the links in the rows that a search finds.
fn found(tab: BrowserTab, words: Str) -> List<Text> {
  tab.type(css("input[type=search]"), words)
  wait(1s)
  tab.texts(css("tbody a"))
}

test "the board and the accounts are searched by a status or a month, as it's shown"
    with test_tabs {
  play(() => {
    tab = office_of_three().cora.open_tab("/?month=2026-11")
    expect found(tab, "Handed in") == ["Cash"]
    expect found(tab, "In preparation") == ["Card"]
    expect found(tab, "January") == ["Card"]

    // The other rows are about November, but don't say so.
    expect found(tab, "November").is_empty()

    tab.click("Accounts")
    expect found(tab, "January") == ["Card"]
    expect found(tab, "January 2026") == ["Card"]
    expect found(tab, "December 2026") == ["Bank"]
  })
}

// This has every status of a sheet, an account and an item.
fn varied_office() -> Office {
  office = office_of_three()
  office.enter("2026-12", "Deposit", "2026-06-01")
  office.enter("2026-12", "Fee", "2026-07-21", amount: -25)
  office.enter("2026-12", "Interest", "2026-08-09", amount: 7)
  office.finish(office.bank("2026-12"))
  for name in ["Deposit", "Fee"] { office.clear("2027-01", name, "2027-01-04") }
  office.enter("2027-01", "Timing", "2027-01-05")

  loan = office.add_account("2200", "Loan", office.ann_id, "2026-05")
  hand_in(office.ann, loan)
  office.cora.send(Server.review.send_back(seen(office.cora, loan), "Again"))

  office.finish(office.add_account("3000", "Till", office.ann_id, "2026-03"))
  till = copy office.cora.send(Server.ledger.list())[4]
  office.cora.send(Server.ledger.set_closed(Seen.of(till), true))
  office
}

// Each badge in a table, and each cell or small line that has a month or a day.
fn statuses_and_months(tab: BrowserTab) -> Set<Text> {
  dated = tab.texts(css("tbody :is(td, td small)")).filter(it => it.contains(" 202"))
  Set.of(tab.texts(css("tbody .badge")) + dated)
}

// The search has to find just the rows that show each of the words.
fn check_search(tab: BrowserTab) -> Set<Text> {
  (names, shown) = (tab.texts(css("tbody a")), tab.texts(css("tbody tr")))
  phrases = statuses_and_months(tab)
  for phrase in phrases {
    words = phrase.lower_ascii()
    var showing = List<Text>()
    for i, row in shown {
      if words.words().all(word => row.lower_ascii().contains(word)) { showing.push(names[i]) }
    }

    expect (phrase, found(tab, phrase)) == (phrase, showing)
  }

  expect found(tab, "") == names
  phrases
}

test "each screen with a search box finds its rows by every status and month that they show"
    with test_tabs {
  set_time_limit(2m)
  play(() => {
    tab = varied_office().cora.open_tab("/")
    var searched = Set<Text>()
    for screen in tab.texts(css("nav a")) {
      tab.click(css("nav a", text: screen))
      if tab.count(css("input[type=search]")) == 0 { continue }
      for phrase in check_search(tab) { searched.add(phrase) }
    }

    // A carried item has no badge, so a payee's name can't match one.
    tab.visit("/ages")
    expect found(tab, "Carr").is_empty()

    for month in ["2026-11", "2027-01"] {
      tab.visit("/?month={month}")
      for phrase in check_search(tab) { searched.add(phrase) }
    }

    for phrase in [
      "In preparation", "Returned", "Handed in", "Accepted", "1 look-alike", "Still on May 2026",
      "Closed", "April 2026", "New", "Marked cleared", "Aug 9, 2026",
    ] {
      expect searched.has(phrase)
    }
  })
}
