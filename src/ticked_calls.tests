// Scenes for the call that clears several ticked items at once.
import calls { Seen }
import tasks
import server/scenarios { kill, start }
import ../share/money { Money }
import ./main { play }
import ./office {
  clearing_on, clearing_ticked, day, hand_in, invited, Office, office_with_cheques, office_with_old,
  office_with_rest, seen,
}
import ./sheet { SheetId }
import ./review
import ./sheets
import ./carried

with scenarios

// The open items of those names, as a page would send them now.
fn ticks(office: Office, id: SheetId, names: [Str]) -> List<(Text, Money)> {
  office.ann.send(Server.sheets.get(id)).open
    .filter(line => names.has(line.item.entry.description))
    .map(line => (line.item.id, line.item.amount))
}

// The sheet has to be just as it was afterward, and so does its history.
fn refusal(office: Office, id: SheetId, call: calls.ExportCall<()>) -> Text {
  before = office.ann.send(Server.sheets.get(id))
  office.ann.send(call) catch e {
    expect office.ann.send(Server.sheets.get(id)) == before
    return e.message
  }

  panic("it wasn't refused")
}

test "the ticked items are cleared, and no others, with one line in the history" {
  play(() => {
    (office, id) = office_with_cheques()
    office.cora.send(clearing_ticked(id, ticks(office, id, ["Acme", "Brook"])))
    expect office.cleared_on("2026-11") == ["Acme -1250.00 at 29", "Brook -300.00 at 21"]
    expect office.open_on("2026-11") == ["Deposit 480.00 at 182"]
    sheet = office.ann.send(Server.sheets.get(id))
    expect sheet.history.events.map(it => it.deed)
      == [:cleared_ticked(2, -1_550.00, day("2026-11-10"), "November statement")]
    expect sheet.preparers == ["cora"]
  })
}

test "if one ticked item has just been cleared, it's named, and the other stays open" {
  play(() => {
    (office, id) = office_with_cheques()
    request = clearing_ticked(id, ticks(office, id, ["Acme", "Brook"]))
    office.clear("2026-11", "Brook", "2026-11-05")
    expect refusal(office, id, request)
      == "Nothing was cleared. “Brook” (-300.00) has already been marked cleared."
    expect office.open_on("2026-11") == ["Acme -1250.00 at 49", "Deposit 480.00 at 182"]
    expect office.ann.send(Server.sheets.get(id)).cleared.map(it => it.clearing.date)
      == [day("2026-11-05")]
  })
}

test "nothing is cleared if there are no items, or one wasn't carried onto the sheet" {
  play(() => {
    (office, id) = office_with_cheques()
    office.enter("2026-11", "Fee", "2026-11-20", amount: 25.00)
    expect refusal(office, id, clearing_ticked(id, [])) == "Tick at least one item."
    for stranger in ticks(office, id, ["Fee"]) + [("other", 25.00)] {
      expect refusal(office, id, clearing_ticked(id, ticks(office, id, ["Acme"]) + [stranger]))
        == "That item wasn't carried onto this sheet."
    }
  })
}

test "ticked items are cleared on a day in the sheet's month, and no later than tomorrow" {
  play(() => {
    (office, november) = office_with_cheques()
    items = ticks(office, november, ["Acme", "Brook"])
    expect refusal(office, november, clearing_ticked(november, items, date: "2026-10-31"))
      .starts_with("The earliest day for this sheet is November 1, 2026.")
    expect refusal(office, november, clearing_ticked(november, items, date: "2026-12-01"))
      == "That date is after this sheet's month."

    office.finish(november)
    office.finish(office.bank("2026-12"))
    january = office.bank("2027-01")
    expect refusal(office, january, clearing_ticked(january, items, date: "2027-01-11"))
      == "That date is in the future."
    office.ann.send(clearing_ticked(january, items, date: "2027-01-10"))
  })
}

test "an auditor can't clear ticked items, and nobody can once the sheet is handed in" {
  play(() => {
    ((office, id), (auditor, _)) = (office_with_cheques(), invited("audrey", :auditor))
    request = clearing_ticked(id, ticks(office, id, ["Acme", "Brook"]))
    expect auditor.send(request) fails e and e.kind is :forbidden
    hand_in(office.ann, id)
    expect refusal(office, id, request).starts_with("This sheet has been handed in.")
    expect office.cora.send(request) fails e and e.kind is :forbidden
    office.cora.send(Server.review.accept(seen(office.cora, id)))
    expect refusal(office, id, request).starts_with("This sheet has been accepted")
    expect office.cleared_on("2026-11").is_empty()
  })
}

test "a ticked rest clears as its item's last part, and counts by what's open" {
  play(() => {
    office = office_with_rest()
    id = office.bank("2026-12")
    request = clearing_ticked(id, ticks(office, id, ["Old"]), date: "2026-12-03")
    office.ann.send(request)
    expect office.cleared_on("2026-12") == ["Old 180.00 of 480.00 at 185"]
    expect office.ann.send(Server.sheets.get(id)).history.events[0].deed
        is :cleared_ticked(1, total, _, _)
      and total == 180.00
    expect refusal(office, id, request).ends_with("has already been marked cleared.")

    office.enter("2026-12", "Again", "2026-12-31")
    expect office.open_on("2026-12") == ["Again 480.00 at 213, 0 on its own, after Old"]
  })
}

test "a part that this sheet cleared isn't replaced, and no more clears than was shown" {
  play(() => {
    office = office_with_old(others: [("Other", 70.00)])
    id = office.bank("2026-11")
    office.clear("2026-11", "Old", "2026-11-05", amount: "300.00")
    request = clearing_ticked(id, ticks(office, id, ["Old", "Other"]))
    expect refusal(office, id, request)
      == "Nothing was cleared. “Old” (480.00) has already had a part cleared on this sheet. Untick it, or reopen that part."

    part = copy office.ann.send(Server.sheets.get(id)).cleared[0]
    office.ann.send(Server.carried.reopen(id, part.item.id, Seen.of(part.clearing)))
    expect refusal(office, id, request)
      == "Nothing was cleared. “Old” (480.00) now has 480.00 open."
    office.ann.send(clearing_ticked(id, ticks(office, id, ["Old", "Other"])))
    expect office.open_on("2026-11").is_empty()
  })
}

test "of three people who clear Brook at once, one clears all that they asked, and the rest nothing" {
  play(() => {
    ((office, id), (dora, _)) = (office_with_cheques(), invited("dora", :controller))
    people = [copy office.ann, copy office.cora, dora]
    requests = [
      clearing_ticked(id, ticks(office, id, ["Acme", "Brook"])),
      clearing_ticked(id, ticks(office, id, ["Brook", "Deposit"])),
      clearing_on(id, office.id_of(id, "Brook"), "2026-11-05", amount: "300.00"),
    ]
    statuses =
      simulate(only: [], () => tasks.map_index(3, i => people[i].post_call(requests[i]).status()))
    expect statuses.sorted() == [200, 400, 400]
    winner = statuses.find(200) else panic("one succeeded")
    sheet = office.ann.send(Server.sheets.get(id))
    expect sheet.cleared.map(it => it.item.entry.description).join(" ")
      == ["Acme Brook", "Brook Deposit", "Brook"][winner]
    expect sheet.history.events.size == 1
  })
}

test "all the ticked items are cleared or none, even if the server crashes or its disk fails" {
  play(() => {
    (office, id) = office_with_cheques()
    request = clearing_ticked(id, ticks(office, id, ["Acme", "Brook"]))
    same_call = office.ann.with_header("idempotency-key", "clearing")
    _ = simulate(() => same_call.post_call(request))
    kill()
    start([])
    sheet = office.ann.send(Server.sheets.get(id))
    expect (sheet.cleared.size, sheet.history.events.size) is (0, 0) | (2, 1)

    same_call.send(request)
    again = office.ann.send(Server.sheets.get(id))
    expect again.cleared.size == 2 and again.history.events.size == 1
  })
}
