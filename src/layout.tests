// Scenes for what all the screens share.
import calls { Edit }
import test_tabs { BoundingBox, css }
import server/scenarios
import ./item { day, Remark }
import ./main { play }
import ./office { hand_in, Office, office_in_january, sheet_tab }
import ./rulings { office_with_look_alike }
import ./carried

with scenarios

test "each link in the bar opens its screen, and no link there lacks an address" with test_tabs {
  play(() => {
    tab = office_with_look_alike().cora.open_tab("/profile")
    var headings = List<Text>()
    for label in tab.texts(css("nav a")) {
      tab.click(css("nav a", text: label))
      expect tab.texts(css("header nav [aria-current]")) == [label]
      expect tab.count(css("a:not([href])")) == 0
      headings.extend(tab.texts(css("h1")))
    }

    expect headings == ["Month end", "Items by age", "Look-alikes", "Accounts", "People"]
  })
}

// ## Long text

// November's sheet carries a cheque to Acme, whose id this also returns.
fn office_with_acme() -> (Office, Text) {
  office = office_in_january("2026-10", day: 9)
  office.enter("2026-10", "Acme", "2026-10-15", amount: -1_250)
  office.finish(office.bank("2026-10"))
  acme_id = office.id_of(office.bank("2026-11"), "Acme")
  (office, acme_id)
}

fn is_across(outer: BoundingBox, inner: BoundingBox) -> Bool {
  outer.x <= inner.x and inner.x + inner.width <= outer.x + outer.width
}

test "on a phone, a look-alike's card holds a long bank reference" with test_tabs {
  set_time_limit(2m)
  play(() => {
    (office, acme_id) = office_with_acme()
    id = office.bank("2026-11")
    reason = "Ref DE89370400440532013000/2026120312345678901234567890/NOTPROVIDED"
    office.ann.send(Server.carried.clear(id, acme_id, some(1_250), day("2026-11-10"), reason))
    office.enter("2026-11", "Again", "2026-11-20", amount: -1_250)
    hand_in(office.ann, id)

    tab = sheet_tab(office.cora, id)
    tab.resize(390, 800)
    for control in ["Rule on Again", "1010 Bank"] {
      card = tab.bounding_box(css(".look-alike"))
      expect tab.has_text(css(".look-alike"), reason)
      expect not tab.overflows_horizontally(css("html, .look-alike, .look-alike li"))
      expect tab.bounding_boxes(css(".look-alike :is(small, .track)"))
        .all(it => is_across(card, it))
      expect is_across(card, tab.bounding_box(control))
      tab.click(css("nav a", text: "Look-alikes"))
    }
  })
}

test "on a desktop, a note shows every character of a long link" with test_tabs {
  set_time_limit(2m)
  play(() => {
    (office, acme_id) = office_with_acme()
    (id, link) = (office.bank("2026-11"), "https://bank.example/" + "0123456789".repeat(13)[..129])
    note = Remark.of("See {link} for more") else panic("that fits")
    _ = office.ann.send(Server.carried.set_note(id, acme_id, Edit.of(none, some(note))))

    tab = sheet_tab(each(office.ann, office.cora), id)
    tab.resize(1280, 800)
    expect tab.texts(css(".open-items .under")) == ["{note}"]
    expect not tab.overflows_horizontally(css("html, .open-items :is(td, .under)"))
  })
}
