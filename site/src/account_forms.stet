// The dialogs in which a controller sets up an account or changes one.
import editing { Draft }
import time
import widgets/dialog { Dialog }
import ../../share/months { first_months }
import ../../src/ledger { Details, ListedAccount }
import ./layout { Field, FormButtons }
import ./wording

pub view NewAccountDialog(on.close) {
  var draft = Draft<Details>.blank()
  var choices = first_months(time.date(Clock.now()).year_month())

  <Dialog aria-label="New account" on.close={on.close()}>
    <h2>"New account"</h2>
    <form
      edits={edit @draft}
      key={1}
      on.submit={
        _ = await Server.ledger.add(form)
        await on.close()
      }
    >
      <AccountFields details={edit @draft}/>
      <label>
        "First month to check"
        <select name="first_month" aria-label="First month to check" value={@choices.get(1)}>
          for month in @choices key month { <option value={month}>{wording.month(month)}</option> }
        </select>
        <small>"This can't be changed later. Every month from then on gets a sheet."</small>
      </label>
      <FormButtons label="Add account" on.cancel={on.close()}/>
    </form>
  </Dialog>
}

pub view AccountEditor(account: ListedAccount, on.close) {
  var draft = Draft.of(account.details)

  <Dialog aria-label="Edit account" on.close={on.close()}>
    <h2>"Edit account"</h2>
    <form
      edits={edit @draft}
      key={account.id}
      on.submit={
        await Server.ledger.update(account.id, form)
        await on.close()
      }
    >
      <AccountFields details={edit @draft}/>
      <FormButtons label="Save" on.cancel={on.close()}/>
    </form>
  </Dialog>
}

view AccountFields(edit details: Draft<Details>) {
  live assignees = Server.ledger.assignees()

  <Field label="Number" value={edit @details.number} placeholder="1010" required autofocus/>
  <Field label="Name" value={edit @details.name} placeholder="Operating bank account" required/>
  if @assignees is some(people) {
    <label>
      "Assigned to"
      <select value={edit @details.assignee_id} required>
        <option value="">"Choose someone"</option>
        for person in people { <option value={person.id}>{person.name}</option> }
      </select>
    </label>
  }
}
