// The dialogs for items from an earlier month.
import editing { Draft }
import time { Date }
import widgets/dialog { Dialog }
import ../../share/item { Remark }
import ../../share/money { read_unsigned }
import ../../src/aged_item { AgedItem }
import ../../src/carried
import ../../src/sheet { SheetId }
import ../../src/sheets { Line }
import ./layout { Field, FormButtons }
import ./wording

view ItemSummary(item: AgedItem) {
  entry = item.entry

  <p class="muted">
    "{entry.description}: {wording.share(item.amount, entry.amount)}, from {wording.day(entry.first_date)}"
  </p>
}

view ClearingFields() {
  <Field
    label="How it cleared"
    name="reason"
    placeholder="On the statement, line 14"
    required
    autofocus
  />
  <Field label="Cleared on" name="date" type="date" required/>
}

pub view ClearingDialog(id: SheetId, line: Line, on.close) {
  fn clear(amount: Text, date: Date, reason: Remark) {
    await Server.carried.clear(id, line.item.id, read_unsigned(amount.trim()), date, reason)
    await on.close()
  }

  <Dialog aria-label="Mark as cleared" on.close={on.close()}>
    <h2>"Mark as cleared"</h2>
    <ItemSummary item={line.item}/>
    // allow(unchecked-edit): the amount is only suggested, and what was carried in can't change.
    <form key={line.item.id} on.submit={await clear(form)}>
      <Field
        label="Amount cleared"
        hint="Without a sign. If only a part cleared, the rest stays open and keeps its age."
        name="amount"
        value="{line.item.amount.abs()}"
        inputmode="decimal"
      />
      <ClearingFields/>
      <FormButtons label="Mark cleared" on.cancel={on.close()}/>
    </form>
  </Dialog>
}

pub view TickedDialog(id: SheetId, items: [AgedItem], on.close) {
  <Dialog aria-label="Clear ticked items" on.close={on.close()}>
    <h2>"Clear ticked items"</h2>
    <p>
      <strong class="ticked-total">
        {wording.items_in_all(items.size, items.sum(item => item.amount))}
      </strong>
      " Each is cleared in full, with this reason and date."
    </p>
    <form
      key={id}
      on.submit={
        await Server.carried.clear_ticked(id, Map.of(items, item => (item.id, item.amount)), form)
        await on.close()
      }
    >
      <ClearingFields/>
      <FormButtons label="Mark cleared" on.cancel={on.close()}/>
    </form>
  </Dialog>
}

pub view NoteDialog(id: SheetId, line: Line, on.close) {
  var draft = Draft.of(line.note)

  <Dialog aria-label="This month's note" on.close={on.close()}>
    <h2>"This month's note"</h2>
    <ItemSummary item={line.item}/>
    <form
      edits={edit @draft}
      key={line.item.id}
      on.submit={
        await Server.carried.set_note(id, line.item.id, form)
        await on.close()
      }
    >
      <div>
        <label>
          "What's being done about it?" <textarea value={edit @draft} autofocus></textarea>
        </label>
      </div>
      <FormButtons label="Save note" on.cancel={on.close()}/>
    </form>
  </Dialog>
}
