// Proves exactly when a sheet is handed in or accepted, since a server that refused both would keep
// every rule. Nothing calls this code. If these claims were on the mutations themselves, the rules'
// proofs would no longer look inside those.
import calls { Seen }
import time
import server/backend { Tx, User }
import ./review
import ./roles { Role }
import ./sheet { Sheet }
import ./sheet_rules { unlocked }
import ./sheets { Version }
import ./state { State }

pub fn hands_in_what_was_seen(
  user: User,
  edit db: State,
  edit tx: Tx,
  seen: Seen<Version>,
) -> ProofOnly<Bool> fails nothing {
  claim result

  key = (seen.value.id.account_id, seen.value.id.month)
  account = db.accounts.get(key.0) else return proof_only(true)
  was = unlocked(db.sheets.get(key) else return proof_only(true))
  is_fair = (user.role >= Role.controller.rank()
      or (account.assignee_id == user.id and user.role != Role.auditor.rank()))
    and not account.is_closed
    and was.status is :draft | :returned
    and was.revision == seen.value.revision
    and was.adds_up()
    and time.date(tx.now) >= key.1.last_day()

  review.hand_in(user, edit db, edit tx, seen) catch _ { return proof_only(not is_fair) }
  proof_only(
    is_fair
      and db.sheets.row(key) is some(row)
      and unlocked(row).status is :handed_in
      and identical(unlocked(row).work, was.work)
  )
}

pub fn accepts_what_was_seen(
  user: User,
  edit db: State,
  edit tx: Tx,
  seen: Seen<Version>,
) -> ProofOnly<Bool> fails nothing {
  claim result

  key = (seen.value.id.account_id, seen.value.id.month)
  account = db.accounts.get(key.0) else return proof_only(true)
  was = unlocked(db.sheets.get(key) else return proof_only(true))
  is_fair = user.role >= Role.controller.rank()
    and not was.preparer_ids.has(user.id)
    and not account.is_closed
    and was.status is :handed_in
    and was.revision == seen.value.revision

  review.accept(user, edit db, edit tx, seen) catch _ { return proof_only(not is_fair) }
  prove is_fair
  now = unlocked(db.sheets.get(key) else return proof_only(false))
  proof_only(
    is_fair and now.status is :accepted and now.work == was.work and now.rulings == was.rulings
  )
}
