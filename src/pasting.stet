// Adds many items at once, from rows that were copied out of a spreadsheet.
import calls { CallError }
import time { Date }
import server/backend { Tx, User }
import ../share/item { Description, Entry }
import ../share/money { ItemAmount, read_unsigned }
import ./access
import ./preparing { check_room, date_problem }
import ./saving { save_work }
import ./sheet { NewItem, SheetId }
import ./state { State }

// If any line is wrong, nothing is added, so the whole paste can be put right and sent again.
export mutation add_items(user: User, edit db: State, edit tx: Tx, id: SheetId, rows: Text) {
  sheet = access.sheet(db, user, id, :prepare)
  var work = copy sheet.work
  var count = 0
  for index, line in rows.lines() {
    if line.is_blank() { continue }
    count += 1
    check_room(sheet, count)
    entry = read_entry(line, index + 1)
    if date_problem(entry.first_date, sheet, tx.now) is some(problem) {
      fail mistake(index + 1, problem)
    }

    work.added.push(NewItem { id: tx.new_id(), entry })
  }

  if count == 0 { fail calls.invalid("Paste at least one row.", field: "rows") }
  save_work(edit db, edit tx, id, sheet, work, :pasted(count))
}

fn mistake(line_number: Int, problem: Str) -> CallError {
  calls.invalid("Line {line_number}: {problem}", field: "rows")
}

// Only one way of writing a date is read, since 03/04 could be either of two days.
fn read_entry(line: Str, line_number: Int) -> Entry {
  [description, amount, first_date] = line.split('\t').list().map(cell => cell.trim())
    else fail mistake(line_number, "It needs three columns: description, amount and first date.")
  Entry {
    description: Description.of("{description}")
      else fail mistake(line_number, "Describe the item in up to 200 characters."),
    amount: read_amount(amount) else fail mistake(
      line_number,
      "Write an amount that isn't zero, such as 1,250.00 or (1,250.00).",
    ),
    first_date: Date.parse(first_date)
      else fail mistake(line_number, "Write the date as 2027-01-31."),
  }
}

// An amount is negative if it has a minus or is in parentheses.
fn read_amount(text: Str) -> ItemAmount? {
  negated = text.strip_prefix("-") else text.strip_prefix("(")?.strip_suffix(")")
  if negated is some(digits) { return ItemAmount.of(-(try read_unsigned(digits))) }
  ItemAmount.of(try read_unsigned(text))
}
