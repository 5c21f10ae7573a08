// The accounts that are checked each month. A controller adds and assigns them here.
import icons { Icon }
import extra/data_table { DataTable }
import ../../src/account
import ../../src/ledger { ListedAccount }
import ./account_forms { AccountEditor, NewAccountDialog }
import ./layout { Shell }
import ./wording

view AccountsScreen() at "/accounts" in Shell {
  live me = await Server.account.me()
  live accounts = await Server.ledger.list()
  var is_adding = false
  var editing_id: Text? = none

  live columns = [
    data_table.column("details.number", "Number"),
    data_table.column("details.name", "Account"),
    data_table.column("assignee", "Assigned to", filter: true),
    data_table.column("first_month", "Checked since"),
    data_table.actions_column("Actions", width: 160),
  ]
  live table = data_table.table(@accounts, account => account.id, @columns)

  <title>"Accounts"</title>
  <header>
    <hgroup>
      <h1>"Accounts"</h1>
      <p>"Each of these is checked against an outside statement every month."</p>
    </hgroup>
    if @me.may_manage {
      <button class="primary" on.click={@is_adding = true}>
        <Icon name={icons.plus}/>
        "New account"
      </button>
    }
  </header>
  <DataTable table={@table} label="Accounts" empty="There are no accounts for you yet.">
    view cell(account, field) {
      match field {
        "details.name" => <a href="/accounts/{account.id}/{account.current_month}">
          {account.details.name}
        </a>
        "first_month" => "{wording.month(account.first_month)}"
        "actions" => if @me.may_manage {
          <button
            class="ghost small"
            aria-label="Edit {account.details.name}"
            on.click={@editing_id = account.id}
          >
            "Edit"
          </button>
        }
        else => "{@table.cell_text(account, field)}"
      }
    }
  </DataTable>
  if @is_adding { <NewAccountDialog on.close={@is_adding = false}/> }
  if @accounts.first_where(account => account.id == @editing_id) is some(account) {
    <AccountEditor account={account} on.close={@editing_id = none}/>
  }
}
