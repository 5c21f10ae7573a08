// What a preparer enters on a sheet.
import calls { Edit }
import server/backend { Tx, User }
import ./access
import ./saving { save_work }
import ./sheet { Balances, SheetId, Work }
import ./state { State }

export mutation set_balances(
  user: User,
  edit db: State,
  edit tx: Tx,
  id: SheetId,
  change: Edit<Balances?>,
) -> Balances? {
  sheet = access.sheet(db, user, id, :prepare)
  balances = change.over(sheet.work.balances) else fail calls.invalid("Enter both balances.")
  save_work(edit db, edit tx, id, sheet, Work { ..sheet.work, balances }, :set_balances(balances))
  balances
}
