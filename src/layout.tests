// Scenes for what all the screens share.
import calls { Edit }
import test_tabs { BoundingBox, BrowserTab, becomes_true, css }
import server/scenarios
import ../share/item { Remark }
import ../share/money { Money }
import ./main { play }
import ./office {
  attaching, day, hand_in, invited, Office, office_in_january, office_with_look_alike, seen,
  sheet_tab,
}
import ./carried
import ./review
import ./sheets
import ./rulings

with scenarios

test "each link in the bar opens its screen, and no link there lacks an address" with test_tabs {
  play(() => {
    tab = office_with_look_alike().cora.open_tab("/profile")
    var headings = List<Text>()
    for label in tab.texts(css("nav a")) {
      tab.click(css("nav a", text: label))
      expect tab.texts(css("header nav [aria-current]")) == [label]
      expect tab.count(css("a:not([href])")) == 0
      headings.extend(tab.texts(css("h1")))
    }

    expect headings == ["Month end", "Items by age", "Look-alikes", "Accounts", "People"]
  })
}

// ## Long text

// November's sheet carries a cheque to Acme, whose id this also returns.
fn office_with_acme() -> (Office, Text) {
  office = office_in_january("2026-10")
  office.enter("2026-10", "Acme", "2026-10-15", amount: -1_250)
  office.finish(office.bank("2026-10"))
  acme_id = office.id_of(office.bank("2026-11"), "Acme")
  (office, acme_id)
}

fn is_across(outer: BoundingBox, inner: BoundingBox) -> Bool {
  outer.x <= inner.x and inner.x + inner.width <= outer.x + outer.width
}

test "on a phone, a look-alike's card holds a long bank reference" with test_tabs {
  set_time_limit(2m)
  play(() => {
    (office, acme_id) = office_with_acme()
    id = office.bank("2026-11")
    reason = "Ref DE89370400440532013000/2026120312345678901234567890/NOTPROVIDED"
    office.ann.send(Server.carried.clear(id, acme_id, some(1_250), day("2026-11-10"), reason))
    office.enter("2026-11", "Again", "2026-11-20", amount: -1_250)
    hand_in(office.ann, id)

    tab = sheet_tab(office.cora, id)
    tab.resize(390, 800)
    for control in ["Rule on Again", "1010 Bank"] {
      card = tab.bounding_box(css(".look-alike"))
      expect tab.has_text(css(".look-alike"), reason)
      expect not tab.overflows_horizontally(css("html, .look-alike, .look-alike li"))
      expect tab.bounding_boxes(css(".look-alike :is(small, .track)"))
        .all(it => is_across(card, it))
      expect is_across(card, tab.bounding_box(control))
      tab.click(css("nav a", text: "Look-alikes"))
    }
  })
}

test "on a desktop, a note shows every character of a long link" with test_tabs {
  set_time_limit(2m)
  play(() => {
    (office, acme_id) = office_with_acme()
    (id, link) = (office.bank("2026-11"), "https://bank.example/" + "0123456789".repeat(13)[..129])
    note = Remark.of("See {link} for more") else panic("that fits")
    _ = office.ann.send(Server.carried.set_note(id, acme_id, Edit.of(none, some(note))))

    tab = sheet_tab(each(office.ann, office.cora), id)
    tab.resize(1280, 800)
    expect tab.texts(css(".open-items .under")) == ["{note}"]
    expect not tab.overflows_horizontally(css("html, .open-items :is(td, .under)"))
  })
}

// A text of that size with nowhere to break a line.
fn unbroken(start: Str, size: Size) -> Text { start + "W".repeat(size - start.size) }

fn remark(start: Str) -> Remark { Remark.of(unbroken(start, 300)) else panic("that fits") }

// Each kind of text that people type is one long word. November's sheet has been returned, and has
// a note, a part, a file, a comment and two look-alikes.
fn office_of_long_words() -> Office {
  var office = office_in_january("2026-10")
  (office.cora, office.cora_id) = invited("c" + "w".repeat(59), :controller)
  office.bank_id = office.add_account(
    "DE8937040044053201300012345678",
    unbroken("Account", 100),
    office.ann_id,
    "2026-10",
  ).account_id

  id = office.bank("2026-11")
  for i, item in ["Old", "Older", "Part", "Open"] {
    office.enter("2026-10", unbroken(item, 200), "2026-10-15", amount: Money.units(10_000 + i))
  }

  office.finish(office.bank("2026-10"))
  for i, item in ["Old", "Older", "Part"] {
    amount = Money.units(if item == "Part" { 500 } else { 10_000 + i })
    item_id = office.id_of(id, unbroken(item, 200))
    office.ann.send(Server.carried.clear(id, item_id, amount, day("2026-11-10"), remark("Reason")))
    if item == "Part" {
      _ = office.ann.send(Server.carried.set_note(id, item_id, Edit.of(none, some(remark("Note")))))
    } else {
      office.enter("2026-11", unbroken("New{i}", 200), "2026-11-20", amount: amount)
    }
  }

  office.ann.send(attaching(id, unbroken("File", 200)))
  office.ann.send(Server.sheets.comment(id, remark("Comment")))
  hand_in(office.ann, id)
  office.cora.send(Server.review.send_back(seen(office.cora, id), remark("Returned")))
  office
}

const holders: List<Text> = [
  "html", ":has(> table)", "td", "li", "p", "small", "h1", "h2", "h3", "a", ".card", "dialog",
  "[popover]",
]

const texts = ":is(span, a, p, small, strong, h1, h2, h3, dt, dd):not(:empty, .bar)"

// No text spills out of what holds it, is cut off or has to be scrolled to sideways. Nor is any
// squeezed into a column that's a few letters wide and over three lines tall.
fn check_fits(tab: BrowserTab, place: Str) {
  spilling = holders.filter(it => tab.is_visible(css(it)) and tab.overflows_horizontally(css(it)))
  expect (place, spilling) == (place, [])
  squeezed = tab.bounding_boxes(css(texts)).filter(it => it.width < 80.0 and it.height > 70.0)
  expect (place, squeezed) == (place, [])
}

// Opens each of those buttons' dialogs in turn.
fn check_dialogs(tab: BrowserTab, buttons: [Text]) {
  for button in buttons {
    tab.click(button)
    expect tab.is_visible(css("dialog"))
    check_fits(tab, button)
    tab.press("escape")
  }
}

test "a long word fits on every screen and in every dialog, whoever typed it" with test_tabs {
  set_time_limit(3m)
  width = each(390, 1280)
  play(() => {
    office = office_of_long_words()
    (id, anns) = (office.bank("2026-11"), sheet_tab(office.ann, office.bank("2026-11")))
    anns.resize(width, 800)
    check_fits(anns, "the preparer's sheet")
    check_dialogs(anns, [
      "Note on {unbroken("Open", 200)}",
      "Clear {unbroken("Open", 200)}",
      "Remove {unbroken("New0", 200)}",
      "Remove {unbroken("File", 200)}",
    ])

    // This refusal names the item that had a part cleared.
    anns.click("Tick all carried items")
    anns.click("Clear ticked")
    anns.type("How it cleared", "Paid")
    anns.type("Cleared on", "2026-11-11")
    anns.click("Mark cleared")
    expect anns.has_text(css("dialog"), "PartWWW")
    check_fits(anns, "a refusal")

    hand_in(office.ann, id)
    new_id = office.id_of(id, unbroken("New0", 200))
    office.cora.send(Server.rulings.rule_settled(seen(office.cora, id), new_id, remark("Ruling")))
    tab = sheet_tab(office.cora, id)
    tab.resize(width, 800)
    check_fits(tab, "the reviewer's sheet")
    check_dialogs(tab, ["Rule on {unbroken("New1", 200)}"])

    for screen in tab.texts(css("header nav a")) {
      tab.click(css("header nav a", text: screen))
      check_fits(tab, screen)
    }

    tab.visit("/accounts")
    check_dialogs(tab, ["Close {unbroken("Account", 100)}", "Edit {unbroken("Account", 100)}"])
    tab.visit("/ages")
    tab.click(css("main button:not(th *)", text: "Account"))
    expect tab.has_text(css("[popover]"), "WWW")
    check_fits(tab, "a filter")
  })
}

// ## Files that aren't attached

fn choose_file(tab: BrowserTab, name: Str, size: Size) {
  tab.add_file(name, "application/pdf", List.filled(size, u8('x')))
  tab.type(css("input[type=file]"), name)
}

test "a refused file gets a short row, with its name and the reason" with test_tabs {
  set_time_limit(3m)
  (attached, size, reason) =
    each((10, 100, "A sheet takes up to 10 files."), (0, 12_000_000, "A file can be up to 10 MB."))
  play(() => {
    office = office_in_january("2026-11")
    (id, file) = (office.bank("2026-11"), "Bank statement November 2026.pdf")
    for number in 0..attached { office.ann.send(attaching(id, "{number}.txt")) }
    tab = sheet_tab(office.ann, id)
    choose_file(tab, file, size)
    expect becomes_true(30s, () => tab.has_text(css(".uploads"), reason))
    for width in [390, 1280] {
      tab.resize(width, 800)
      line = tab.bounding_box(css(".files .empty p")).height
      name = tab.bounding_box(css(".uploads span", text: file))
      message = tab.bounding_box(css(".uploads [role=alert]"))
      button = tab.bounding_box(css(".uploads button"))
      expect name.height < 2.5 * line and tab.bounding_box(css(".uploads li")).height < 6.0 * line
      expect not name.overlaps(message)
        and not name.overlaps(button)
        and not message.overlaps(button)
      expect not tab.overflows_horizontally(css("html, .uploads li, .uploads span"))
    }
  })
}

test "a file's row fits while it's being sent and however that fails, whatever its name"
    with test_tabs {
  set_time_limit(3m)
  width = each(390, 1280)
  play(() => {
    office = office_in_january("2026-11")
    tab = sheet_tab(office.ann, office.bank("2026-11"))
    tab.resize(width, 800)
    names: List<Text> = ["a.pdf", "Bank statement November 2026.pdf", unbroken("File", 200)]
    for name in names { choose_file(tab, "Large {name}", 10_000_001) }
    expect tab.count(css(".uploads [role=alert]")) == 3
    check_fits(tab, "refused")

    tab.set_network(:offline)
    for name in names { choose_file(tab, name, 100) }
    expect tab.count(css(".uploads li:not([data-stage=failed])")) == 3
    check_fits(tab, "being sent")

    expect becomes_true(5m, () => tab.count(css(".uploads [role=alert]")) == 6)
    check_fits(tab, "lost")
  })
}
