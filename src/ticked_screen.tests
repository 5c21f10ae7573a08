// Scenes in which items are ticked on a sheet's screen, and cleared from its dialog.
import calls { Edit }
import test_tabs { BrowserTab, css, wait }
import server/scenarios
import ./main { play }
import ./office {
  hand_in, history_lines, invited, Office, office_in_january, office_with_cheques, office_with_rest,
  rows, sheet_tab,
}
import ./sheet { Balances, SheetId }
import ./pasting
import ./preparing
import ./sheets

with scenarios

const tick_all = "Tick all carried items"

fn box_count(tab: BrowserTab) -> Int { tab.count(css(".open-items [type=checkbox]")) }

fn ticked(tab: BrowserTab) -> List<Text> {
  tab.texts(css(".open-items tbody tr:has(:checked) .item-title"))
}

// Opens the dialog, and returns its number of items and their total.
fn open_dialog(tab: BrowserTab) -> Text {
  tab.click("Clear ticked")
  tab.texts(css(".ticked-total")).join("")
}

fn send(tab: BrowserTab, date: Str = "2026-11-10", reason: Str = "November statement") {
  tab.type("How it cleared", reason)
  tab.type("Cleared on", date)
  tab.click("Mark cleared")
}

fn tab_with_cheques_ticked(office: Office, id: SheetId) -> BrowserTab {
  tab = sheet_tab(office.ann, id)
  expect not tab.is_visible("Clear ticked")
  tab.click("Tick Acme")
  tab.click("Tick Brook")
  tab
}

test "two ticked items are cleared in one dialog, and the sheet can then be handed in"
    with test_tabs {
  play(() => {
    (office, id) = office_with_cheques()
    tab = tab_with_cheques_ticked(office, id)
    expect open_dialog(tab) == "2 items, -1,550.00 in all"
    send(tab)
    expect rows(tab, ".cleared-items") == [
      "Acme November statement | Nov 10, 2026 | 29 days | -1,250.00",
      "Brook November statement | Nov 10, 2026 | 21 days | -300.00",
    ]
    expect rows(tab, ".open-items") == ["Deposit | Jun 1, 2026 | 182 days | 480.00"]
    expect history_lines(tab)
      == ["ann cleared 2 items, -1,550.00 in all, on Nov 10, 2026: November statement"]
    expect not tab.is_visible("Clear ticked") and not tab.is_visible("Mark cleared")

    balances = Balances { books: 1_480.00, statement: 1_000.00 }
    _ = office.ann.send(Server.preparing.set_balances(id, Edit.of(none, some(balances))))
    tab.reload()
    tab.click("Hand in")
    expect office.ann.send(Server.sheets.get(id)).status is :handed_in
  })
}

test "one of them is reopened by itself, and comes back unticked" with test_tabs {
  play(() => {
    (office, id) = office_with_cheques()
    tab = tab_with_cheques_ticked(office, id)
    _ = open_dialog(tab)
    send(tab)
    tab.click("Reopen Acme")
    expect rows(tab, ".open-items")
      == ["Deposit | Jun 1, 2026 | 182 days | 480.00", "Acme | Oct 12, 2026 | 49 days | -1,250.00"]
    expect ticked(tab).is_empty() and not tab.is_visible("Clear ticked")
    expect office.cleared_on("2026-11") == ["Brook -300.00 at 21"]
    expect tab.texts(css(".sums dd"))[3] == "-770.00"
  })
}

test "one box ticks or unticks all the carried items, and no new one" with test_tabs {
  play(() => {
    (office, id) = office_with_cheques()
    office.enter("2026-11", "Fee", "2026-11-20", amount: 25.00)
    tab = tab_with_cheques_ticked(office, id)
    expect box_count(tab) == 4 and not tab.is_visible("Tick Fee") and not tab.is_checked(tick_all)
    tab.click(tick_all)
    expect ticked(tab) == ["Deposit", "Acme", "Brook"]
    tab.click(tick_all)
    expect ticked(tab).is_empty() and not tab.is_visible("Clear ticked")

    tab.click(tick_all)
    expect open_dialog(tab) == "3 items, -1,070.00 in all"
    send(tab)
    expect rows(tab, ".open-items", columns: 1) == ["Fee New"] and box_count(tab) == 0
  })
}

test "a date outside the month or a blank reason is refused, and the ticks stay" with test_tabs {
  play(() => {
    (office, id) = office_with_cheques()
    tab = tab_with_cheques_ticked(office, id)
    _ = open_dialog(tab)
    for (date, reason, why) in [
      ("2026-10-31", "Paid", "The earliest day for this sheet is November 1, 2026."),
      ("2026-12-01", "Paid", "That date is after this sheet's month."),
      ("2026-11-10", " ", "Write up to 1,000 characters here."),
    ] {
      send(tab, date: date, reason: reason)
      expect tab.texts(css(".field-error")) is [shown] and shown.starts_with(why)
    }

    tab.paste("How it cleared", "x".repeat(1_001))
    tab.click("Mark cleared")
    expect tab.texts(css(".field-error")) == ["Write up to 1,000 characters here."]
    send(tab, reason: "")
    tab.click("Cancel")
    expect ticked(tab) == ["Acme", "Brook"]
    expect office.cleared_on("2026-11").is_empty() and history_lines(tab).is_empty()
  })
}

test "if Brook is cleared in another tab meanwhile, it's named, and Acme stays open and ticked"
    with test_tabs {
  play(() => {
    (office, id) = office_with_cheques()
    tab = tab_with_cheques_ticked(office, id)
    _ = open_dialog(tab)
    office.clear("2026-11", "Brook", "2026-11-05")
    wait(5s)
    send(tab)
    expect tab.is_visible("Nothing was cleared. “Brook” (-300.00) has already been marked cleared.")
    tab.click("Cancel")
    expect ticked(tab) == ["Acme"]
    expect rows(tab, ".cleared-items") == ["Brook Credited | Nov 5, 2026 | 16 days | -300.00"]

    expect open_dialog(tab) == "1 item, -1,250.00 in all"
    send(tab)
    expect office.open_on("2026-11") == ["Deposit 480.00 at 182"]
  })
}

test "only someone who is preparing the sheet has boxes" with test_tabs {
  play(() => {
    ((office, id), (auditor, _)) = (office_with_cheques(), invited("audrey", :auditor))
    expect box_count(sheet_tab(auditor, id)) == 0
    reviewers_tab = sheet_tab(office.cora, id)
    expect box_count(reviewers_tab) == 0
    reviewers_tab.click("Work on it anyway")
    expect box_count(reviewers_tab) == 4

    tab = tab_with_cheques_ticked(office, id)
    hand_in(office.ann, id)
    wait(5s)
    expect box_count(tab) == 0 and box_count(reviewers_tab) == 0
    expect not tab.is_visible("Clear ticked")
    tab.click("Take back")
    expect box_count(tab) == 4 and ticked(tab).is_empty()
  })
}

test "ticks follow their items through a sort, and don't outlast the screen" with test_tabs {
  play(() => {
    (office, id) = office_with_cheques()
    tab = tab_with_cheques_ticked(office, id)
    tab.click(css(".open-items th button", text: "Item"))
    expect rows(tab, ".open-items", columns: 1) == ["Acme", "Brook", "Deposit"]
    expect ticked(tab) == ["Acme", "Brook"]
    tab.reload()
    expect ticked(tab).is_empty() and not tab.is_visible("Clear ticked")
    expect office.ann.send(Server.sheets.get(id)).version.revision == 0
  })
}

test "the dialog counts a rest by what's open of it" with test_tabs {
  play(() => {
    office = office_with_rest()
    tab = sheet_tab(office.ann, office.bank("2026-12"))
    tab.click("Tick Old")
    expect open_dialog(tab) == "1 item, 180.00 in all"
    send(tab, date: "2026-12-03")
    expect office.cleared_on("2026-12") == ["Old 180.00 of 480.00 at 185"]
  })
}

test "items are ticked and cleared by keyboard" with test_tabs {
  play(() => {
    (office, id) = office_with_cheques()
    tab = sheet_tab(office.ann, id)
    tab.focus("Add item")
    tab.press("tab")
    tab.press("space")
    tab.press("tab")
    tab.press("enter")
    expect tab.is_visible("3 items, -1,070.00 in all")
    tab.press("escape")
    expect tab.is_focused("Clear ticked")

    tab.press_in("Tick Deposit", "space")
    tab.press("enter")
    expect tab.is_visible("2 items, -1,550.00 in all") and tab.is_focused("How it cleared")
    tab.type("Cleared on", "2026-11-10")
    tab.type("How it cleared", "November statement")
    tab.press("enter")
    expect office.open_on("2026-11") == ["Deposit 480.00 at 182"]
    expect tab.is_focused("Tick Deposit")
  })
}

fn office_with_500() -> (Office, SheetId) {
  office = office_in_january("2026-10")
  pasted = List.filled_by(500, i => "Cheque {i}\t-10.00\t2026-10-15").join("\n")
  office.ann.send(Server.pasting.add_items(office.bank("2026-10"), pasted))
  office.finish(office.bank("2026-10"))
  (office, office.bank("2026-11"))
}

test "500 items are cleared in one step, with one line in the history" with test_tabs {
  set_time_limit(2m)
  play(() => {
    (office, id) = office_with_500()
    tab = sheet_tab(office.ann, id)
    tab.click(tick_all)
    expect open_dialog(tab) == "500 items, -5,000.00 in all"
    send(tab)
    sheet = office.ann.send(Server.sheets.get(id))
    expect sheet.open.is_empty() and sheet.cleared.size == 500
    expect history_lines(tab)
      == ["ann cleared 500 items, -5,000.00 in all, on Nov 10, 2026: November statement"]
  })
}

test "on a phone, the button stays in view far down a long list" with test_tabs {
  set_time_limit(2m)
  play(() => {
    (office, id) = office_with_500()
    tab = sheet_tab(office.ann, id)
    tab.resize(360, 740)
    tab.tap("Tick Cheque 0")
    tab.scroll_by(css("html"), 0.0, 3_000.0)
    (header, button) = (tab.bounding_box(css(".shell > header")), tab.bounding_box("Clear ticked"))
    expect header.y + header.height <= button.y <= 120.0
    expect not tab.overflows_horizontally(css("html"))
    tab.tap("Clear ticked")
    send(tab)
    expect office.cleared_on("2026-11") == ["Cheque 0 -10.00 at 26"]
  })
}

test "tabbing back up a long list never leaves the focus under the bar" with test_tabs {
  set_time_limit(2m)
  play(() => {
    (office, id) = office_with_500()
    tab = sheet_tab(office.ann, id)
    tab.focus("Tick Cheque 0")
    tab.scroll_by(css("html"), 0.0, 600.0)
    tab.focus("Tick Cheque 20")
    for _ in 0..60 {
      tab.press("shift+tab")
      bar = tab.bounding_box(css(".tick-bar"))
      expect tab.bounding_box(css(":focus")).y >= bar.y + bar.height
    }

    expect tab.is_focused("Tick Cheque 0")
  })
}
