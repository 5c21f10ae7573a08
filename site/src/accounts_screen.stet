// The accounts that are checked each month. A controller adds and assigns them here.
import calls
import icons { Icon }
import extra/data_table { DataTable }
import widgets/dialog
import ../../src/account
import ../../src/ledger { ListedAccount }
import ./account_forms { AccountEditor, NewAccountDialog }
import ./layout { Shell }
import ./searching { worded }
import ./wording

const closed = "Closed"

view AccountsScreen() at "/accounts" in Shell {
  live me = await Server.account.me()
  live accounts = await Server.ledger.list()
  var is_adding = false
  var editing_id: Text? = none

  live columns = [
    data_table.column("details.number", "Number"),
    data_table.column("details.name", "Account", cell_class: "wrap", also_shows: ["words"]),
    data_table.column("assignee", "Assigned to", filter: true),
    data_table.column("first_month", "Checked since"),
    data_table.column("current_month", "Next to accept"),
    data_table.actions_column("Actions", width: 160),
  ]
  live rows = worded(@accounts, account => [
    wording.month(account.first_month),
    wording.month(account.current_month),
    if account.is_closed { closed } else { "" },
  ])
  live table = data_table.table(@rows, row => row.record.value.id, @columns)

  <title>"Accounts"</title>
  <header>
    <hgroup>
      <h1>"Accounts"</h1>
      <p>"Each of these is checked against an outside statement every month."</p>
    </hgroup>
    if @me.may_manage {
      <button class="primary" on.click={@is_adding = true}>
        <Icon name={icons.plus}/>
        "New account"
      </button>
    }
  </header>
  <DataTable table={@table} label="Accounts" empty="There are no accounts for you yet.">
    view cell(row, field) {
      account = row.record.value
      match field {
        "details.name" => {
          <a href="/accounts/{account.id}/{account.current_month}">{account.details.name}</a>
          if account.is_closed { " " <span class="badge">{closed}</span> }
        }
        "first_month" => "{wording.month(account.first_month)}"
        "current_month" => "{wording.month(account.current_month)}"
        "actions" => if @me.may_manage {
          <AccountButtons account={account} on.edit={@editing_id = account.id}/>
        }
        else => "{@table.cell_text(row, field)}"
      }
    }
  </DataTable>
  if @is_adding { <NewAccountDialog on.close={@is_adding = false}/> }
  if @accounts.first_where(account => account.id == @editing_id) is some(account) {
    <AccountEditor account={account} on.close={@editing_id = none}/>
  }
}

view AccountButtons(account: ListedAccount, on.edit) {
  live name = account.details.name
  live verb = if account.is_closed { "Reopen" } else { "Close" }
  live decision = calls.deciding_on(account)

  fn close_or_reopen() {
    is_closing = not account.is_closed
    detail =
      "It gets no sheets from {wording.month(account.current_month)} on, unless it's reopened."
    if is_closing
        and not await dialog.confirm("Close {@name}?", detail: detail, accept: "Close account") {
      return
    }

    await Server.ledger.set_closed(@decision.seen, is_closing)
  }

  <button class="ghost small" aria-label="Edit {@name}" on.click={on.edit()}>"Edit"</button>
  <button class="ghost small" aria-label="{@verb} {@name}" on.click={await close_or_reopen()}>
    {@verb}
  </button>
}
