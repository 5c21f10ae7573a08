// A reviewer can rule that a look-alike is a coincidence, because the old item really was settled.
import calls { Seen }
import server/backend { Tx, User }
import ../share/item { ClearedId, Remark }
import ./history { Sequel }
import ./review { sheet_as_seen }
import ./saving { save }
import ./sheet { Ruling, Sheet }
import ./sheets { Version }
import ./state { State }

// The ruling is about the cleared item or part whose age this one takes on. If another fits,
// this one then takes on the age of that.
export mutation rule_settled(
  user: User,
  edit db: State,
  edit tx: Tx,
  seen: Seen<Version>,
  item_id: Text,
  reason: Remark,
) {
  sheet = sheet_as_seen(db, user, seen, :review)
  sources = sheet.age_sources()
  cleared_id = sources.get(item_id) else {
    if not sheet.open_items().any(it => it.id == item_id) {
      fail calls.not_found("That item isn't open on this sheet.")
    }

    fail calls.invalid("That item has no look-alike to rule on.")
  }

  var rulings = sheet.rulings
  rulings.push(Ruling {
    item_id: cleared_id.item_id,
    part_month: cleared_id.part_month,
    reviewer_id: user.id,
    reason,
  })

  deed = Sequel.ruling(reason).deed(sheet.ruled_on(cleared_id))
  save(edit db, edit tx, seen.value.id, Sheet { ..sheet, rulings }, deed)
}

export mutation withdraw(
  user: User,
  edit db: State,
  edit tx: Tx,
  seen: Seen<Version>,
  cleared_id: ClearedId,
) {
  sheet = sheet_as_seen(db, user, seen, :review)
  rulings = sheet.rulings.filter(ruling => ruling.cleared_id() != cleared_id)
  if rulings.size == sheet.rulings.size { fail calls.not_found("There's no ruling on that item.") }
  deed = Sequel.withdrawal.deed(sheet.ruled_on(cleared_id))
  save(edit db, edit tx, seen.value.id, Sheet { ..sheet, rulings }, deed)
}
