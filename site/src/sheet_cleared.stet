// The table of the items and parts that were marked cleared on a sheet.
import calls
import extra/data_table
import ../../src/carried
import ../../src/sheet { SheetId }
import ../../src/sheets { ClearedLine, ShownSheet }
import ./badges { AgeBadge }
import ./item_amounts { Amount, Parts }
import ./wording

pub view ClearedItems(sheet: ShownSheet, is_editing: Bool) {
  live columns = [
    data_table.column("item.entry.description", "Item", cell_class: "wrap"),
    data_table.column("clearing.date", "Cleared on", width: 130),
    data_table.column("item.age", "Age when cleared", width: 170),
    data_table.column("item.amount", "Amount", width: 160),
    data_table.actions_column("Actions", width: 170),
  ].filter(column => is_editing or not column.is_actions)
  live table = data_table.table(
    sheet.cleared,
    line => line.item.id,
    @columns,
    default_sort: "-item.age",
    is_paged: false,
  )

  <section class="cleared-items">
    <h2>"Cleared this month"</h2>
    <data_table.Table table={@table} label="Cleared this month">
      view cell(line, field) {
        match field {
          "item.entry.description" => {
            <span class="item-title">"{line.item.entry.description} "</span>
            <small class="under">{line.clearing.reason}</small>
            // While any of the item is open, its parts are listed there.
            if line.clearing.portion is :part(_, none) { <Parts item={line.item}/> }
          }
          "clearing.date" => "{wording.day(line.clearing.date)}"
          "item.age" => <AgeBadge item={line.item}/>
          "item.amount" => <Amount item={line.item}/>
          else => <ReopenButton id={sheet.version.id} line={line}/>
        }
      }
    </data_table.Table>
  </section>
}

view ReopenButton(id: SheetId, line: ClearedLine) {
  live decision = calls.deciding_on(line.clearing)

  <button
    class="ghost small"
    aria-label="Reopen {line.item.entry.description}"
    on.click={await Server.carried.reopen(id, line.item.id, @decision.seen)}
  >
    "Reopen"
  </button>
}
