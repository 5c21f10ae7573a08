// Who did what to a sheet, newest first, and a field for comments.
import avatar { Avatar }
import widgets/relative_time { RelativeTime }
import ../../share/item { Clearing, Entry }
import ../../src/history { Deed }
import ../../src/sheet { SheetId }
import ../../src/sheets { ShownEvent, ShownSheet }
import ./wording

const shown_at_first = 6

pub view History(sheet: ShownSheet) {
  var shows_all = false
  live events = sheet.history.events
  live hidden_count = if @shows_all { 0 } else { max(0, @events.size - shown_at_first) }

  <section class="history wide">
    <h2>"History"</h2>
    if sheet.allowed.has(:comment) {
      <form
        class="row"
        on.submit={
          await Server.sheets.comment(sheet.version.id, form)
          form.reset()
        }
      >
        <div>
          <input
            name="text"
            aria-label="Your comment"
            placeholder="Ask or explain something"
            required
          />
        </div>
        <button>"Comment"</button>
      </form>
    }
    if @events.is_empty() { <p class="muted">"Nobody has worked on this sheet yet."</p> }
    <Events events={@events[..@events.size - @hidden_count]}/>
    if @hidden_count > 0 {
      <button class="link" on.click={@shows_all = true}>"Show {@hidden_count} earlier"</button>
    } else if sheet.history.earlier is some(cursor) {
      <Earlier id={sheet.version.id} cursor={cursor}/>
    }
  </section>
}

view Events(events: [ShownEvent]) {
  <ul class="list">
    for i, event in events key i {
      <li>
        <Avatar name={event.who}/>
        <p><strong>{event.who}</strong> " {describe(event.deed)}"</p>
        <small class="muted"><RelativeTime at={event.at} is_past={true}/></small>
      </li>
    }
  </ul>
}

// A page of the history is only fetched once it's asked for.
view Earlier(id: SheetId, cursor: Text) {
  var is_shown = false

  if @is_shown {
    <EarlierPage id={id} cursor={cursor}/>
  } else {
    <button class="link" on.click={@is_shown = true}>"Show earlier"</button>
  }
}

view EarlierPage(id: SheetId, cursor: Text) {
  live page = Server.sheets.earlier_history(id, cursor)

  if @page is some(loaded) {
    <Events events={loaded.events}/>
    if loaded.earlier is some(next) { <Earlier id={id} cursor={next}/> }
  }
}

fn describe(deed: Deed) -> Text {
  match deed {
    :set_balances(balances) => "entered {wording.amount(balances.books)} for the books and {wording.amount(balances.statement)} for the statement"
    :added(entry) => "added {dated(entry)}"
    :pasted(count) => "pasted {count.with_noun("item", "items")}"
    :edited(before, after) => "changed {dated(before)} to {dated(after)}"
    :removed(entry) => "removed {dated(entry)}"
    :cleared(entry, clearing) => "cleared {cleared_share(entry, clearing)}: {clearing.reason}"
    :cleared_ticked(count, total, date, reason) =>
      "cleared {wording.items_in_all(count, total)}, on {wording.day(date)}: {reason}"
    :noted(entry, some(note)) => "noted on {wording.entry(entry)}: {note}"
    :noted(entry, none) => "removed the note on {wording.entry(entry)}"
    :attached(name) => "attached {name}"
    :detached(name) => "removed the file {name}"
    :handed_in => "handed the sheet in"
    :took_back => "took the sheet back"
    :returned(reason) => "returned the sheet: {reason}"
    :accepted => "accepted the sheet"
    :commented(text) => "commented: {text}"
    :reopened(entry) => "reopened {wording.entry(entry)}"
    :reopened_part(entry, amount, left) => "reopened {wording.amount(amount)} of {wording.entry(entry)}, leaving {wording.amount(left)} open"
    :ruled(entry, reason) => wording.ruling(wording.entry(entry), reason)
    :ruled_on_portion(cleared, reason) => wording.ruling(wording.settled(cleared), reason)
    :withdrew_ruling(entry) => withdrawal(wording.entry(entry))
    :withdrew_ruling_on_portion(cleared) => withdrawal(wording.settled(cleared))
  }
}

fn withdrawal(settled: Str) -> Text { "withdrew the ruling on {settled}" }

fn cleared_share(entry: Entry, clearing: Clearing) -> Text {
  :part(amount, left) = clearing.portion else return wording.entry(entry)
  "{wording.amount(amount)} of {wording.entry(entry)}, leaving {wording.amount(left else 0)}"
}

fn dated(entry: Entry) -> Text {
  "{wording.entry(entry)} from {wording.day(entry.first_date)}"
}
