import calls { Edit, Seen }
import server/access_test { Customer }
import server/scenarios { TestClient, anonymous }
import server/two_worlds
import ../share/item { ClearedId }
import ./ledger { Details }
import ./main { play }
import ./office {
  attaching, clearing_on, clearing_ticked, entry, hand_in, invited, month, Office, open_office,
  seen, signed_in,
}
import ./sheet { NewItem, SheetId }
import ./preparing
import ./sheets { Version }
import ./review
import ./rulings
import ./pasting
import ./people
import ./evidence
import ./carried

// This fails if a user can see or change what's another's, or use what's only for staff. It finds
// each export by itself.
test "each route keeps users apart" with scenarios {
  set_time_limit(5m)
  access_test.run(play, set_up_users, [
    :shared("/_calls/account/join"),
    :shared("/_calls/reset/*"),
  ])
}

// The test above lets a `:shared` route send anything. This one plays a scene twice, changing only
// a secret, and fails if any route then sends an outsider something different.
test "only staff can tell what a member's email address is" with scenarios {
  set_time_limit(5m)
  two_worlds.run(play, worlds => {
    (admin, (bo, bo_id)) = (signed_in("admin"), invited("bo"))
    details = Details { number: "2100", name: "Card", assignee_id: bo_id }
    card = SheetId {
      account_id: admin.send(Server.ledger.add(details, month("2026-11"))),
      month: month("2026-11"),
    }

    _ = worlds.secretly_either(
      owner: admin,
      outsiders: [bo, anonymous()],
      () => admin.post_call(Server.people.invite("Ann", "ann@example.com", :accountant)),
      () => admin.post_call(Server.people.invite("Ann", "amy@example.com", :accountant)),
    )

    // two_worlds can't make these calls up.
    bo.send(Server.preparing.add_item(card, entry("ann@example.com", 5, "2026-11-01")))
    item = bo.send(Server.sheets.get(card)).open[0].item
    _ = bo.send(Server.preparing.edit_item(card, item.id, Edit.of(item.entry, item.entry)))
    bo.send(Server.pasting.add_items(card, "ann@example.com\t5\t2026-11-01"))
    _ = bo.send(Server.sheets.earlier_history(card, "ann@example.com"))
    expect anonymous().post_call(Server.sheets.earlier_history(card, "")).status() == 401
    expect bo.post_call(withdrawing(card, "ann@example.com")).status() == 403
    expect anonymous().post_call(withdrawing(card, "ann@example.com")).status() == 401
    bo.send(attaching(card, "ann@example.com"))
    file = "/files/{card.account_id}/{card.month}/{bo.send(Server.sheets.get(card)).files[0].id}"
    expect bo.get(file).status() == 200 and anonymous().get(file).status() == 401
    expect anonymous().post_call(attaching(card, "ann@example.com")).status() == 401
  })
}

test "an accountant can't tell what's on a colleague's sheet" with scenarios {
  set_time_limit(5m)
  two_worlds.run(play, worlds => {
    (office, (bo, bo_id)) = (open_office(), invited("bo"))
    id = office.bank("2026-11")
    bo.send(
      Server.preparing.add_item(
        office.add_account("2100", "Card", bo_id, "2026-11"),
        entry("Hotel", 480, "2026-11-02"),
      )
    )
    _ = worlds.secretly(owner: office.ann, outsiders: [bo, anonymous()], () => {
      office.ann.post_call(Server.preparing.add_item(id, entry("Bonus", 480, "2026-11-01")))
    })

    expect bo.send(Server.sheets.get(id)) fails e and e.kind is :not_found
    expect bo.send(attaching(id, "probe.txt")) fails e and e.kind is :not_found
    try_sheet(bo, id, "none")
  })
}

fn withdrawing(id: SheetId, item_id: Str) -> calls.ExportCall<()> {
  Server.rulings.withdraw(Seen.of(Version { id, revision: 1 }), ClearedId { item_id })
}

// two_worlds can't make up an upload or a file's address, and may miss the arguments that find a
// sheet. So the outsiders send these themselves, and it compares what they get.
fn try_sheet(colleague: TestClient, id: SheetId, file_id: Str) {
  for (outsider, status) in [(colleague, 404), (anonymous(), 401)] {
    replies = [
      outsider.get("/files/{id.account_id}/{id.month}/{file_id}"),
      outsider.post_call(attaching(id, "statement.txt")),
      outsider.post_call(Server.evidence.detach(id, file_id)),
      outsider.post_call(Server.sheets.get(id)),
      outsider.post_call(Server.sheets.earlier_history(id, "")),
      outsider.post_call(Server.preparing.add_item(id, entry("Probe", 480, "2026-11-01"))),
      outsider.post_call(Server.pasting.add_items(id, "Probe\t480\t2026-11-01")),
      outsider.post_call(Server.review.hand_in(Seen.of(Version { id, revision: 1 }))),
      outsider.post_call(withdrawing(id, "probe")),
      outsider.post_call(clearing_ticked(id, [("probe", 480.00)])),
    ]
    expect replies.all(reply => reply.status() == status)
  }
}

test "an accountant learns nothing of a colleague's sheet from the routes for files"
    with scenarios {
  set_time_limit(5m)
  is_new_account = each(true, false)
  two_worlds.run(play, worlds => {
    (office, (bo, bo_id)) = (open_office(), invited("bo"))
    card = office.add_account("2100", "Card", bo_id, "2026-11")

    // A server's very first upload takes a few milliseconds longer, which would show in its id.
    bo.send(attaching(card, "first.txt", content: "Opening balance"))
    shown = worlds.secretly(owner: office.ann, outsiders: [bo, anonymous()], () => {
      id = if is_new_account { new_account_with_file(office) } else { full_december(office) }
      office.ann.post_call(Server.sheets.get(id))
    })

    account_id = shown.text_at("version.id.account_id")
    file_id = shown.text_at("files.0.id")
    for which in ["2026-11", "2026-12"] {
      try_sheet(bo, SheetId { account_id, month: month(which) }, file_id)
    }

    // Nor does it help to send the same file to his own sheet, or to ask there for Ann's.
    bo.send(attaching(card, "statement.txt"))
    expect bo.get("/files/{card.account_id}/{card.month}/{file_id}").status() == 404
    expect bo.post_call(Server.evidence.detach(card, file_id)).status() == 404
  })
}

fn new_account_with_file(office: Office) -> SheetId {
  id = office.add_account("1020", "Cash", office.ann_id, "2026-11")
  office.ann.send(attaching(id, "statement.txt"))
  id
}

// Ann herself would now be told that November is accepted, and that December is handed in or full.
fn full_december(office: Office) -> SheetId {
  office.finish(office.bank("2026-11"))
  id = office.bank("2026-12")
  for _ in 0..10 { office.ann.send(attaching(id, "statement.txt")) }
  hand_in(office.ann, id)
  id
}

// List what a lower role may use after `except`, so that a route that's added later is refused too.
const closed_to_auditors = """
  /_calls/* except /_calls/account/* /_calls/reset/* /_calls/session /_calls/sign_out /_calls/live
  /_calls/ageing/report /_calls/board/get /_calls/ledger/list /_calls/sheets/get
  /_calls/sheets/earlier_history
  """

const only_for_admins = """
  /_calls/people/* except /_calls/people/list /_calls/people/invite /_calls/people/withdraw
  /_calls/people/set_disabled
  """

// This is called for each of two accountants, on one server.
fn set_up_users(name: Str) -> Customer {
  ((user, user_id), signed_out, admin) =
    (invited(name), invited("old-{name}").0, signed_in("admin"))
  expect signed_out.post("/_calls/sign_out", "").status() == 204
  ((controller, _), (leaver, leaver_id)) =
    (invited("boss-{name}", :controller), invited("left-{name}", :controller))
  (auditor, _) = invited("auditor-{name}", :auditor)
  details = Details { number: "no-{name}", name: "Bank of {name}", assignee_id: user_id }
  account_id = admin.send(Server.ledger.add(details, month("2026-11")))
  finish_november(user, controller, name, SheetId { account_id, month: month("2026-11") })
  work_on_december(user, controller, name, SheetId { account_id, month: month("2026-12") })
  Customer {
    people: [user],
    staff: [copy admin, copy controller, copy auditor],  // They may see every account.
    staff_only: [
      "/_calls/people/*", "/_calls/ledger/add", "/_calls/ledger/update",
      "/_calls/ledger/set_closed", "/_calls/ledger/assignees",
      "/_calls/review/accept",
      "/_calls/review/send_back",
      "/_calls/rulings/*",
    ],
    refused: [
      (signed_out, "/_calls/account/me"),
      (controller, only_for_admins),
      (auditor, closed_to_auditors),
    ],
    leavers: [(leaver, admin.new_call(Server.people.set_disabled(leaver_id, true)))],
  }
}

// These two send the requests that the test couldn't make up, and leave a sheet to try the rest on.
fn finish_november(user: TestClient, controller: TestClient, name: Str, id: SheetId) {
  user.send(Server.preparing.add_item(id, entry("Deposit of {name}", 480, "2026-06-01")))
  user.send(Server.preparing.add_item(id, entry("Slip of {name}", 7, "2026-11-30")))
  slip = user.send(Server.sheets.get(id)).open[1].item
  corrected = entry("Slip of {name}", 8, "2026-11-30")
  _ = user.send(Server.preparing.edit_item(id, slip.id, Edit.of(slip.entry, corrected)))
  user.send(Server.preparing.remove_item(id, Seen.of(NewItem { id: slip.id, entry: corrected })))
  hand_in(user, id)
  user.send(Server.review.take_back(seen(user, id)))
  hand_in(user, id)
  controller.send(Server.review.send_back(seen(user, id), "Again, {name}."))
  hand_in(user, id)
  controller.send(Server.review.accept(seen(user, id)))
}

fn work_on_december(user: TestClient, controller: TestClient, name: Str, id: SheetId) {
  deposit_id = user.send(Server.sheets.get(id)).open[0].item.id
  _ = user.send(Server.carried.set_note(id, deposit_id, Edit.of(none, some("Chased by {name}"))))
  user.send(clearing_on(id, deposit_id, "2026-12-10"))
  clearing = user.send(Server.sheets.get(id)).cleared[0].clearing
  user.send(Server.carried.reopen(id, deposit_id, Seen.of(clearing)))

  user.send(clearing_ticked(id, [(deposit_id, 480.00)], date: "2026-12-10"))
  user.send(Server.preparing.add_item(id, entry("Timing of {name}", 480, "2026-12-21")))
  hand_in(user, id)
  new_id = user.send(Server.sheets.get(id)).open[0].item.id
  controller.send(Server.rulings.rule_settled(seen(user, id), new_id, "Fine, {name}."))
  controller.send(Server.rulings.withdraw(seen(user, id), ClearedId { item_id: deposit_id }))
  user.send(Server.review.take_back(seen(user, id)))
  user.send(Server.pasting.add_items(id, "Fee of {name}\t25\t2026-12-01"))
  user.send(attaching(id, "{name}.txt"))
  file_id = user.send(Server.sheets.get(id)).files[0].id
  expect user.get("/files/{id.account_id}/{id.month}/{file_id}").status() == 200
}
