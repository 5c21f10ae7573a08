// Proves what clearing the ticked items does, and exactly when it's refused. Nothing calls this
// code. If this claim were on the mutation itself, the rules' proofs would no longer look inside
// it.
import time { Date, YearMonth }
import server/backend { Tx, User }
import ../share/item { Remark }
import ../share/money { Money }
import ./carried
import ./roles { Role }
import ./sheet { SheetId }
import ./sheet_rules { unlocked }
import ./state { State }

pub fn clears_just_what_was_ticked(
  user: User,
  edit db: State,
  edit tx: Tx,
  id: SheetId,
  ticked: Map<Text, Money>,
  date: Date,
  reason: Remark,
) -> ProofOnly<Bool> fails nothing {
  claim result

  key = (id.account_id, id.month)
  account = db.accounts.get(key.0) else return proof_only(true)
  was = unlocked(db.sheets.get(key) else return proof_only(true))
  spec before = db
  spec is_fair = (user.role >= Role.controller.rank()
      or (account.assignee_id == user.id and user.role != Role.auditor.rank()))
    and not account.is_closed
    and was.status is :draft | :returned
    and id.month.first_day() <= date <= id.month.last_day()
    and date.year >= 1000
    and date.start_of_day() <= tx.now + 24h
    and not ticked.is_empty()
    and every item_id, shown in ticked { carried.is_open_at(was, item_id, shown) }

  carried.clear_ticked(user, edit db, edit tx, id, ticked, date, reason) catch _ {
    return proof_only(identical(db, before) and not (is_fair and carried.has_sound_items(was)))
  }

  now = unlocked(db.sheets.get(key) else return proof_only(false))
  proof_only(
    is_fair
      and (every item_id, _ in ticked { carried.clears_in_full(now.work, item_id, date, reason) })
      and (every item_id: Text {
        ticked.has(item_id) or now.work.clearings.get(item_id) == was.work.clearings.get(item_id)
      })
      and every other: (Text, YearMonth) {
        other == key or identical(db.sheets.row(other), before.sheets.row(other))
      }
  )
}
