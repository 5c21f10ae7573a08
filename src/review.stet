// Handing a sheet in, and accepting or returning it. Each call names the version that the person
// saw, so nobody decides on figures that they haven't been shown.
import calls { Seen }
import time
import server/backend { Tx, User }
import server/private_rows { Private }
import ../share/item { Remark }
import ./access
import ./access { Action }
import ./month_rules
import ./saving { save }
import ./sheet { Sheet }
import ./sheets { Version }
import ./state { Account, State }

pub fn sheet_as_seen(db: State, user: User, seen: Seen<Version>, action: Action) -> Sheet {
  sheet = access.sheet(db, user, seen.value.id, action)
  seen.check_unchanged(
    Version { id: seen.value.id, revision: sheet.revision },
    message: "This sheet has changed since you saw it. Look it over again.",
  )
  sheet
}

export mutation hand_in(user: User, edit db: State, edit tx: Tx, seen: Seen<Version>) {
  sheet = sheet_as_seen(db, user, seen, :prepare)
  if sheet.obstacle(time.date(tx.now)) is some(reason) { fail calls.invalid(reason) }
  handed_in = Sheet { ..sheet, status: :handed_in, preparer_ids: sheet.preparers_with(user.id) }
  save(edit db, edit tx, seen.value.id, handed_in, :handed_in)
}

export mutation take_back(user: User, edit db: State, edit tx: Tx, seen: Seen<Version>) {
  sheet = sheet_as_seen(db, user, seen, :take_back)
  save(edit db, edit tx, seen.value.id, Sheet { ..sheet, status: :draft, rulings: [] }, :took_back)
}

export mutation send_back(
  user: User,
  edit db: State,
  edit tx: Tx,
  seen: Seen<Version>,
  reason: Remark,
) {
  sheet = sheet_as_seen(db, user, seen, :review)
  returned = Sheet { ..sheet, status: :returned, rulings: [] }
  save(edit db, edit tx, seen.value.id, returned, :returned(reason))
}

// Accepting a sheet also starts the next month's, so its open items always have somewhere to go.
export mutation accept(user: User, edit db: State, edit tx: Tx, seen: Seen<Version>) {
  id = seen.value.id
  accepted = Sheet {
    ..sheet_as_seen(db, user, seen, :review),
    status: :accepted,
    passed_ages_on: true,
  }

  account = access.account(db, user, id.account_id)

  // For the proof that the sheets stay in order: an unfinished sheet is its account's current one.
  spec before = db
  spec old_account = account
  prove if month_rules.is_in_order(before) { account.current_month == id.month }
  save(edit db, edit tx, id, accepted, :accepted)

  month = accepted.month.plus_months(1) else panic("a month that has ended has another after it")
  prove id.month < month
  next = Sheet { month, opening: accepted.closing() }
  db.sheets.insert((id.account_id, month), Private(id.account_id, next))
  db.accounts.put(id.account_id, Account { ..account, current_month: month })
  proof if month_rules.is_in_order(before) {
    month_rules.moving_on_keeps_order(before, db, id.account_id, old_account, month)
  }
}
