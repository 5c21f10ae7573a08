// The table of a sheet's open items, oldest first.
import calls
import icons { Icon }
import extra/data_table
import extra/data_table/selection
import widgets/dialog
import ../../src/aged_item { AgedItem }
import ../../src/sheet { NewItem, SheetId }
import ../../src/sheets { Line, ShownSheet }
import ./badges { AgeBadge }
import ./carried_forms { ClearingDialog, NoteDialog, TickedDialog }
import ./item_amounts { Amount, Parts }
import ./item_forms { EntryEditor, NewEntryDialog, PasteDialog }
import ./sheet_ticks { TickBar, TickBox, Ticks }
import ./wording
import ../../src/preparing

// A dialog about one of the items, which is named by its id.
type Form = editor(Text) | clearing(Text) | note(Text)

pub view OpenItems(sheet: ShownSheet, is_editing: Bool) {
  live id = sheet.version.id
  var is_adding = false
  var is_pasting = false
  var form_open: Form? = none

  var ticks: Ticks = selection.empty()
  live tickable = sheet.open.filter(line => is_editing and line.is_carried).map(line => line.item)

  // The dialog keeps the items that it opened with, so that a change from another tab is refused,
  // and doesn't quietly alter a total that has been checked.
  var being_cleared: List<AgedItem> = []

  fn ask_to_clear() {
    @being_cleared = @tickable.filter(item => @ticks.picked.has(item.id))
  }

  // An item that's cleared and then reopened comes back unticked.
  task drop_old_ticks {
    restart on @tickable

    @ticks.keep_only(Set.of(@tickable.map(item => item.id)))
  }

  live columns = [
    data_table.column("item.entry.description", "Item", cell_class: "wrap"),
    data_table.column("item.entry.first_date", "First date", width: 130),
    data_table.column("item.age", "Age at month end", width: 170),
    data_table.column("item.amount", "Amount", width: 160),
    data_table.actions_column("Actions", width: 170),
  ].filter(column => is_editing or not column.is_actions)
  live table = data_table.table(
    sheet.open,
    line => line.item.id,
    @columns,
    default_sort: "-item.age",
    is_paged: false,
  )

  <section class="open-items" tabindex="-1">
    <header>
      <h2>"Open items"</h2>
      if is_editing {
        <button class="ghost" on.click={@is_pasting = true}>"Paste rows"</button>
        <button on.click={@is_adding = true}><Icon name={icons.plus}/>"Add item"</button>
      }
    </header>
    if not @tickable.is_empty() {
      <TickBar items={@tickable} ticks={edit @ticks} on.clear={ask_to_clear()}/>
    }
    <data_table.Table table={@table} label="Open items" empty="This sheet has no open items.">
      view cell(line, field) {
        match field {
          "item.entry.description" if is_editing and line.is_carried => {
            <TickBox item={line.item} ticks={edit @ticks} on.clear={ask_to_clear()}>
              <ItemTitle line={line}/>
            </TickBox>
          }
          "item.entry.description" => <ItemTitle line={line}/>
          "item.entry.first_date" => "{wording.day(line.item.entry.first_date)}"
          "item.age" => <AgeBadge item={line.item}/>
          "item.amount" => <Amount item={line.item}/>
          "actions" if line.is_carried => <CarriedItemButtons
            line={line}
            on.open={@form_open = value}
          />
          else => <NewItemButtons id={@id} line={line} on.open={@form_open = value}/>
        }
      }
    </data_table.Table>
  </section>
  if @is_adding {
    <NewEntryDialog sheet={sheet} on.close={@is_adding = false}/>
  }
  if @is_pasting { <PasteDialog id={@id} on.close={@is_pasting = false}/> }
  if not @being_cleared.is_empty() {
    <TickedDialog id={@id} items={@being_cleared} on.close={@being_cleared = []}/>
  }
  if @form_open is some(open) {
    <ItemDialog sheet={sheet} open={open} on.close={@form_open = none}/>
  }
}

view ItemTitle(line: Line) {
  <span class="item-title">"{line.item.entry.description} "</span>
  if not line.is_carried { <span class="badge">"New"</span> }
  if line.note is some(note) { <small class="under">{note}</small> }
  <Parts item={line.item}/>
}

view CarriedItemButtons(line: Line, on.open: Form) {
  live name = line.item.entry.description

  <button class="ghost small" aria-label="Note on {@name}" on.click={on.open(:note(line.item.id))}>
    "Note"
  </button>
  if not line.has_clearing {
    <button
      class="ghost small"
      aria-label="Clear {@name}"
      on.click={on.open(:clearing(line.item.id))}
    >
      "Clear"
    </button>
  }
}

view NewItemButtons(id: SheetId, line: Line, on.open: Form) {
  live name = line.item.entry.description
  live decision = calls.deciding_on(NewItem { id: line.item.id, entry: line.item.entry })

  <button class="ghost small" aria-label="Edit {@name}" on.click={on.open(:editor(line.item.id))}>
    "Edit"
  </button>
  <button
    class="ghost small"
    aria-label="Remove {@name}"
    on.click={
      if await dialog.confirm("Remove “{@name}”?", accept: "Remove", is_destructive: true) {
        await Server.preparing.remove_item(id, @decision.seen)
      }
    }
  >
    "Remove"
  </button>
}

view ItemDialog(sheet: ShownSheet, open: Form, on.close) {
  live id = sheet.version.id

  for line in sheet.open key line.item.id {
    if open == :clearing(line.item.id) {
      <ClearingDialog id={@id} line={line} on.close={on.close()}/>
    }
    if open == :note(line.item.id) {
      <NoteDialog id={@id} line={line} on.close={on.close()}/>
    }
    if open == :editor(line.item.id) {
      <EntryEditor id={@id} item={line.item} on.close={on.close()}/>
    }
  }
}
