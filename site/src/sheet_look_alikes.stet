// A sheet's look-alikes, and the reviewer's rulings on them.
import calls
import locale
import ../../src/item { Entry }
import ../../src/rulings
import ../../src/sheets { Line, ShownRuling, ShownSheet }
import ./look_alike_card { LookAlikeCard }
import ./remark_dialog { RemarkDialog }
import ./wording

pub view LookAlikes(sheet: ShownSheet) {
  live lines = sheet.open
    .filter(line => not line.item.forerunners.is_empty())
    .sorted_by(line => -line.item.age)
  live may_review = sheet.allowed.has(:review)

  if @lines.is_empty() and sheet.rulings.is_empty() { return }
  <section class="stack">
    <h2>"Look-alikes"</h2>
    for line in @lines key line.item.id {
      <LookAlikeCard item={line.item}>
        if @may_review and line.age_source is not none { <RulingButton sheet={sheet} line={line}/> }
      </LookAlikeCard>
    }
    for ruling in sheet.rulings { <RulingRow sheet={sheet} ruling={ruling}/> }
  </section>
}

view RulingButton(sheet: ShownSheet, line: Line) {
  live decision = calls.deciding_on(sheet.version)
  var is_asking = false

  <button
    class="small"
    aria-label="Rule on {line.item.entry.description}"
    on.click={@is_asking = true}
  >
    "It's a coincidence"
  </button>
  if @is_asking {
    <RemarkDialog
      title="Was the old item really settled?"
      detail={consequences(sheet, line)}
      label="How do you know?"
      button="Rule that it was settled"
      on.send={await Server.rulings.rule_settled(@decision.seen, line.item.id, value)}
      on.close={@is_asking = false}
    />
  }
}

// A ruling is about the cleared item, so it frees every one that takes on its age on this sheet.
// They also lose whatever age the cleared item had taken on.
fn consequences(sheet: ShownSheet, line: Line) -> Text {
  freed = sheet.open.filter(it => it.age_source == line.age_source).map(it => quoted(it.item.entry))
  var older = taken_on(sheet, line).map(entry => quoted(entry))
  cleared = older.pop() else panic("a look-alike has a forerunner")
  var text = "If so, {locale.list(freed)} won't take on the age of {cleared}"
  if not older.is_empty() { text += ", or of {locale.list(older)} before it" }
  text + ". Your name and reason stay on the sheet."
}

// The forerunners that a look-alike takes on here, which end with the cleared item. If an earlier
// sheet cleared that, the look-alike is new, and has no others.
fn taken_on(sheet: ShownSheet, line: Line) -> List<Entry> {
  source = sheet.cleared.first_where(it => line.age_source == it.item.id)
    else return line.item.forerunners.map(it => it.entry)
  source.item.forerunners.map(it => it.entry) + [source.item.entry]
}

fn quoted(entry: Entry) -> Text { "“{entry.description}”" }

view RulingRow(sheet: ShownSheet, ruling: ShownRuling) {
  live decision = calls.deciding_on(sheet.version)

  <div class="alert next-step ruling">
    <p>
      "{ruling.reviewer} ruled that {wording.entry(ruling.entry)} was really settled: {ruling.reason}"
    </p>
    if sheet.allowed.has(:review) {
      <button
        class="ghost small"
        aria-label="Withdraw the ruling on {ruling.entry.description}"
        on.click={await Server.rulings.withdraw(@decision.seen, ruling.item_id)}
      >
        "Withdraw"
      </button>
    }
  </div>
}
