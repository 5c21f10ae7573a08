// A sheet's look-alikes, and the reviewer's rulings on them.
import calls
import locale
import ../../src/aged_item { AgedItem }
import ../../src/item { Entry }
import ../../src/rulings
import ../../src/sheets { ShownRuling, ShownSheet }
import ./look_alike_card { LookAlikeCard }
import ./remark_dialog { RemarkDialog }
import ./wording

pub view LookAlikes(sheet: ShownSheet) {
  live lines = sheet.open
    .filter(line => not line.item.forerunners.is_empty())
    .sorted_by(line => -line.item.age)
  live may_review = sheet.allowed.has(:review)

  if @lines.is_empty() and sheet.rulings.is_empty() { return }
  <section class="stack">
    <h2>"Look-alikes"</h2>
    for line in @lines key line.item.id {
      <LookAlikeCard item={line.item}>
        if @may_review and not line.is_carried { <RulingButton sheet={sheet} item={line.item}/> }
      </LookAlikeCard>
    }
    for ruling in sheet.rulings { <RulingRow sheet={sheet} ruling={ruling}/> }
  </section>
}

view RulingButton(sheet: ShownSheet, item: AgedItem) {
  live decision = calls.deciding_on(sheet.version)
  var is_asking = false

  <button class="small" aria-label="Rule on {item.entry.description}" on.click={@is_asking = true}>
    "It's a coincidence"
  </button>
  if @is_asking and item.forerunners.last() is some(earlier) {
    <RemarkDialog
      title="Was the old item really settled?"
      detail={consequences(sheet, item, earlier.entry)}
      label="How do you know?"
      button="Rule that it was settled"
      on.send={await Server.rulings.rule_settled(@decision.seen, item.id, value)}
      on.close={@is_asking = false}
    />
  }
}

// A ruling is about the cleared item, so it frees every new one of that amount. They also lose
// whatever age the cleared item had taken on.
fn consequences(sheet: ShownSheet, item: AgedItem, cleared: Entry) -> Text {
  freed = sheet.open
    .filter(line => not line.is_carried and line.item.entry.amount == cleared.amount)
    .map(line => quoted(line.item.entry))
  older = item.forerunners[..item.forerunners.size - 1].map(it => quoted(it.entry))
  var text = "If so, {locale.list(freed)} won't take on the age of {quoted(cleared)}"
  if not older.is_empty() { text += ", or of {locale.list(older)} before it" }
  text + ". Your name and reason stay on the sheet."
}

fn quoted(entry: Entry) -> Text { "“{entry.description}”" }

view RulingRow(sheet: ShownSheet, ruling: ShownRuling) {
  live decision = calls.deciding_on(sheet.version)

  <div class="alert next-step ruling">
    <p>
      "{ruling.reviewer} ruled that {wording.entry(ruling.entry)} was really settled: {ruling.reason}"
    </p>
    if sheet.allowed.has(:review) {
      <button
        class="ghost small"
        aria-label="Withdraw the ruling on {ruling.entry.description}"
        on.click={await Server.rulings.withdraw(@decision.seen, ruling.item_id)}
      >
        "Withdraw"
      </button>
    }
  </div>
}
