// One account's sheet for one month.
import locale
import router
import time { YearMonth }
import ../../src/sheet { SheetId }
import ../../src/sheets { ShownSheet }
import ./badges { StatusBadge }
import ./layout { Shell }
import ./month_picker { MonthPicker }
import ./sheet_items { OpenItems }
import ./sheet_sums { SumsPanel }
import ./wording

view SheetScreen(account_id: Text, month: YearMonth) at "/accounts/{account_id}/{month}" in Shell {
  live sheet = await Server.sheets.get(SheetId { account_id, month })
  var has_stepped_in = false
  live may_prepare = @sheet.allowed.has(:prepare)
  live is_editing = @may_prepare and (@sheet.is_mine or @has_stepped_in)

  <title>"{@sheet.account_name}, {wording.month(month)}"</title>
  <header>
    <hgroup>
      <h1>"{@sheet.account_name} " <StatusBadge status={@sheet.status}/></h1>
      <p>{byline(@sheet)}</p>
    </hgroup>
    <MonthPicker
      month={month}
      months={@sheet.months}
      on.pick={router.push("/accounts/{account_id}/{value}")}
    />
  </header>
  if @may_prepare and not @is_editing {
    <div class="alert next-step">
      <p>
        "{@sheet.assignee} is preparing this sheet. If you change it, someone else will have to accept it."
      </p>
      <button on.click={@has_stepped_in = true}>"Work on it anyway"</button>
    </div>
  }
  <SumsPanel sheet={@sheet} is_editing={@is_editing}/>
  <OpenItems sheet={@sheet} is_editing={@is_editing}/>
}

fn byline(sheet: ShownSheet) -> Text {
  people = if sheet.preparers.is_empty() {
    "Assigned to {sheet.assignee}"
  } else {
    "Prepared by {locale.list(sheet.preparers)}"
  }

  "Account {sheet.account_number} · {people}"
}
