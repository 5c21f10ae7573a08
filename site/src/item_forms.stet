// The dialogs in which a preparer enters an item.
import editing { Draft }
import widgets/dialog { Dialog }
import ../../share/item { Entry }
import ../../src/aged_item { AgedItem }
import ../../src/sheet { SheetId }
import ../../src/sheets { ShownSheet }
import ./layout { Field, FormButtons }
import ./wording
import ../../src/preparing
import ../../src/pasting

pub view NewEntryDialog(sheet: ShownSheet, on.close) {
  live id = sheet.version.id
  var draft = Draft<Entry>.blank()

  <Dialog aria-label="New item" on.close={on.close()}>
    <h2>"New item"</h2>
    <form
      edits={edit @draft}
      key={@id}
      on.submit={
        await Server.preparing.add_item(@id, form)
        await on.close()
      }
    >
      <EntryFields entry={edit @draft}/>
      if sheet.sums.unexplained is some(rest) and rest != 0 {
        <p class="muted">"{wording.amount(rest)} is still unexplained."</p>
      }
      <FormButtons label="Save item" on.cancel={on.close()}/>
    </form>
  </Dialog>
}

pub view PasteDialog(id: SheetId, on.close) {
  <Dialog aria-label="Paste from a spreadsheet" on.close={on.close()}>
    <h2>"Paste from a spreadsheet"</h2>
    <p class="muted">
      "Copy three columns, without their headings: the description, the amount and the first date, written as 2027-01-31."
    </p>
    <form
      key={id}
      on.submit={
        await Server.pasting.add_items(id, form)
        await on.close()
      }
    >
      <div>
        <label>"Rows" <textarea name="rows" class="pasted" required autofocus></textarea></label>
      </div>
      <FormButtons label="Add items" on.cancel={on.close()}/>
    </form>
  </Dialog>
}

pub view EntryEditor(id: SheetId, item: AgedItem, on.close) {
  var draft = Draft.of(item.entry)

  <Dialog aria-label="Edit item" on.close={on.close()}>
    <h2>"Edit item"</h2>
    <form
      edits={edit @draft}
      key={item.id}
      on.submit={
        await Server.preparing.edit_item(id, item.id, form)
        await on.close()
      }
    >
      <EntryFields entry={edit @draft}/>
      <FormButtons label="Save item" on.cancel={on.close()}/>
    </form>
  </Dialog>
}

view EntryFields(edit entry: Draft<Entry>) {
  <Field label="Description" value={edit @entry.description} required autofocus/>
  <Field
    label="Amount"
    hint="Positive if it makes the books higher than the statement, as a deposit in transit does. An uncashed check is negative."
    value={edit @entry.amount}
    required
  />
  <Field
    label="First date"
    hint="When the difference arose. This and the amount are fixed once the sheet is accepted."
    type="date"
    value={edit @entry.first_date}
    required
  />
}
