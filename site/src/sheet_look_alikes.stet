// A sheet's look-alikes, and the reviewer's rulings on them.
import calls
import locale
import ../../share/item { Cleared, Entry, Forerunner, Item, with_original_amounts }
import ../../src/aged_item { AgedItem }
import ../../src/rulings
import ../../src/sheets { Line, ShownRuling, ShownSheet }
import ./look_alike_card { LookAlikeCard }
import ./remark_dialog { RemarkDialog }
import ./wording

pub view LookAlikes(sheet: ShownSheet) {
  live lines = sheet.open
    .filter(line => not line.item.forerunners.is_empty())
    .sorted_by(line => -line.item.age)
  live may_review = sheet.allowed.has(:review)

  if @lines.is_empty() and sheet.rulings.is_empty() { return }
  <section class="stack">
    <h2>"Look-alikes"</h2>
    for line in @lines key line.item.id {
      <LookAlikeCard item={line.item}>
        if @may_review and line.age_source is not none { <RulingButton sheet={sheet} line={line}/> }
      </LookAlikeCard>
    }
    for ruling in sheet.rulings { <RulingRow sheet={sheet} ruling={ruling}/> }
  </section>
}

view RulingButton(sheet: ShownSheet, line: Line) {
  live decision = calls.deciding_on(sheet.version)
  var is_asking = false

  <button
    class="small"
    aria-label="Rule on {line.item.entry.description}"
    on.click={@is_asking = true}
  >
    "It's a coincidence"
  </button>
  if @is_asking {
    <RemarkDialog
      title="Was the old item really settled?"
      detail={consequences(sheet, line)}
      label="How do you know?"
      button="Rule that it was settled"
      on.send={await Server.rulings.rule_settled(@decision.seen, line.item.id, value)}
      on.close={@is_asking = false}
    />
  }
}

// A ruling is about the cleared item, so it frees every one that takes on its age on this sheet.
// They also lose whatever age the cleared item had taken on.
fn consequences(sheet: ShownSheet, line: Line) -> Text {
  freed = sheet.open.filter(it => it.age_source == line.age_source).map(it => quoted(it.item.entry))
  var older = taken_on(sheet, line).map(it => wording.part(it) else quoted(it.entry))
  cleared = older.pop() else panic("a look-alike has a forerunner")
  var text = "If so, {locale.list(freed)} won't take on the age of {cleared}"
  if not older.is_empty() { text += ", or of {locale.list(older)} before it" }
  text + ". Your name and reason stay on the sheet."
}

// The forerunners that a look-alike takes on here, which end with the cleared item or part. A new
// look-alike has no others, and a carried one takes them from a clearing on this sheet.
fn taken_on(sheet: ShownSheet, line: Line) -> List<Forerunner> {
  if not line.is_carried { return line.item.forerunners }
  row = sheet.cleared.first_where(it => line.age_source?.item_id == it.item.id)
    else panic("only this sheet's clearings pass an age to a carried item")
  AgedItem { id, entry, forerunners, parts, .. } = row.item
  item = Item { id, entry, forerunners, parts }
  marked = Cleared { item, clearing: row.clearing, month: sheet.version.id.month }
  with_original_amounts([marked]).first_where(it => line.age_source == it.id())?.history()
    else panic("an age comes from what its clearing counts as")
}

fn quoted(entry: Entry) -> Text { "“{entry.description}”" }

view RulingRow(sheet: ShownSheet, ruling: ShownRuling) {
  live decision = calls.deciding_on(sheet.version)

  <div class="alert next-step ruling">
    <p>"{ruling.reviewer} {wording.ruling(wording.settled(ruling.cleared), ruling.reason)}"</p>
    if sheet.allowed.has(:review) {
      <button
        class="ghost small"
        aria-label="Withdraw the ruling on {wording.part(ruling.cleared) else ruling.cleared.entry.description}"
        on.click={await Server.rulings.withdraw(@decision.seen, ruling.id)}
      >
        "Withdraw"
      </button>
    }
  </div>
}
