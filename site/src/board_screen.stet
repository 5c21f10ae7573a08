// The first screen: what's waiting for this person, and where each account stands for a month.
import router
import time { YearMonth }
import extra/data_table { DataTable }
import ../../src/account
import ../../src/board { Board, Summary }
import ./badges { Age, look_alike_words, LookAlikeBadge, status_words, StatusBadge }
import ./layout { Shell }
import ./month_picker { MonthPicker }
import ./searching { worded }
import ./wording

view BoardScreen(month: YearMonth? = none) at "/" in Shell {
  live me = await Server.account.me()
  live board = await Server.board.get(month)

  <title>"Month end"</title>
  <header>
    <hgroup>
      <h1>"Month end"</h1><p>"Where each account stands for {wording.month(@board.month)}"</p>
    </hgroup>
    <MonthPicker
      month={@board.month}
      months={@board.months}
      on.pick={router.push("/?month={value}")}
    />
  </header>
  if @board.sheets.is_empty() {
    <div class="empty">
      if @me.may_manage {
        <p>
          "No account is checked for this month. Invite your accountants, and then give each some accounts."
        </p>
        <div class="row">
          <a class="button" href="/people">"Invite people"</a>
          <a class="button primary" href="/accounts">"Set up accounts"</a>
        </div>
      } else {
        <p>"You have no accounts for this month. A controller sets them up."</p>
      }
    </div>
  } else {
    <Progress board={@board}/>
  }
  if not @board.waiting.is_empty() {
    <section class="waiting">
      <h2>"Waiting for you"</h2>
      <ul>
        for sheet in @board.waiting key sheet.id { <WaitingCard sheet={sheet}/> }
      </ul>
    </section>
  }
  if not @board.sheets.is_empty() { <SheetTable board={@board}/> }
}

view Progress(board: Board) {
  live this_month = board.sheets.filter(sheet => sheet.id.month == board.month)
  live accepted = @this_month.count(sheet => sheet.status is :accepted)
  live handed_in = @this_month.count(sheet => sheet.status is :handed_in)
  live behind = board.sheets.size - @this_month.size

  <dl class="stats">
    <div><dt>"Accepted"</dt><dd>"{@accepted} of {board.sheets.size}"</dd></div>
    <div><dt>"Handed in"</dt><dd>"{@handed_in}"</dd></div>
    <div><dt>"Being prepared"</dt><dd>"{@this_month.size - @accepted - @handed_in}"</dd></div>
    <div><dt>"On an earlier month"</dt><dd class.danger={@behind > 0}>"{@behind}"</dd></div>
  </dl>
}

view WaitingCard(sheet: Summary) {
  live verb = match sheet.status {
    :handed_in => "Review"
    :returned => "Put right"
    else => "Prepare"
  }

  <li>
    <a class="card" href="/accounts/{sheet.id.account_id}/{sheet.id.month}">
      <strong>"{sheet.name} "</strong>
      <span class="muted">
        "{@verb} {wording.month(sheet.id.month)} " <LookAlikeBadge count={sheet.look_alike_count}/>
      </span>
    </a>
  </li>
}

fn still_on(sheet: Summary, month: YearMonth) -> Text? {
  if sheet.id.month == month { none } else { "Still on {wording.month(sheet.id.month)}" }
}

view SheetTable(board: Board) {
  live columns = [
    data_table.column("name", "Account", cell_class: "wrap"),
    data_table.column("number", "Number"),
    data_table.column("assignee", "Assigned to", filter: true),
    data_table.column("status", "Status", also_shows: ["words"]),
    data_table.column("difference", "Difference"),
    data_table.column("open_count", "Open items"),
    data_table.column("oldest_age", "Oldest at month end"),
  ]
  live rows = worded(board.sheets, sheet => [
    status_words(sheet.status),
    still_on(sheet, board.month) else "",
    look_alike_words(sheet.look_alike_count) else "",
  ])
  live table = data_table.table(@rows, row => row.record.value.id.account_id, @columns)

  <section class="sheets">
    <h2>"Sheets"</h2>
    <DataTable table={@table} label="Sheets">
      view cell(row, field) {
        sheet = row.record.value
        match field {
          "name" => {
            <a class="row-link item-title" href="/accounts/{sheet.id.account_id}/{sheet.id.month}">
              "{sheet.name} "
            </a>
            <LookAlikeBadge count={sheet.look_alike_count}/>
          }
          "status" => {
            <StatusBadge status={sheet.status}/>
            if still_on(sheet, board.month) is some(words) {
              <small class="under">" {words}"</small>
            }
          }
          "difference" => "{wording.optional_amount(sheet.difference)}"
          "oldest_age" => if sheet.oldest_age is some(days) { <Age days={days}/> } else { "–" }
          else => "{@table.cell_text(row, field)}"
        }
      }
    </DataTable>
  </section>
}
