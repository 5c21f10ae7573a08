// One account's sheet for one month.
import locale
import router
import time { YearMonth }
import ../../src/sheet { SheetId }
import ../../src/sheets { ShownSheet }
import ./badges { StatusBadge }
import ./layout { Shell }
import ./month_picker { MonthPicker }
import ./sheet_cleared { ClearedItems }
import ./sheet_files { Files }
import ./sheet_history { History }
import ./sheet_items { OpenItems }
import ./sheet_look_alikes { LookAlikes }
import ./sheet_steps { NextStep }
import ./sheet_sums { SumsPanel }
import ./wording

view SheetScreen(account_id: Text, month: YearMonth) at "/accounts/{account_id}/{month}" in Shell {
  live sheet = await Server.sheets.get(SheetId { account_id, month })
  var has_stepped_in = false
  live is_editing = @sheet.allowed.has(:prepare) and (@sheet.is_mine or @has_stepped_in)

  <title>"{@sheet.account_name}, {wording.month(month)}"</title>
  <header>
    <hgroup>
      <h1>"{@sheet.account_name} " <StatusBadge status={@sheet.status}/></h1>
      <p>{byline(@sheet)}</p>
    </hgroup>
    <MonthPicker
      month={month}
      months={@sheet.months}
      on.pick={router.push("/accounts/{account_id}/{value}")}
    />
  </header>
  <NextStep sheet={@sheet} is_editing={@is_editing} on.step_in={@has_stepped_in = true}/>
  <SumsPanel sheet={@sheet} is_editing={@is_editing}/>
  <LookAlikes sheet={@sheet}/>
  <OpenItems sheet={@sheet} is_editing={@is_editing}/>
  if not @sheet.cleared.is_empty() { <ClearedItems sheet={@sheet} is_editing={@is_editing}/> }
  <div class="columns">
    <History sheet={@sheet}/>
    <Files sheet={@sheet} is_editing={@is_editing}/>
  </div>
}

fn byline(sheet: ShownSheet) -> Text {
  people = if sheet.preparers.is_empty() {
    "Assigned to {sheet.assignee}"
  } else {
    "Prepared by {locale.list(sheet.preparers)}"
  }

  "Account {sheet.account_number} · {people}"
}
