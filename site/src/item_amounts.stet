// How a table shows an item's amount, and the parts that have been cleared from it.
import ../../src/aged_item { AgedItem }
import ./wording

pub view Amount(item: AgedItem) {
  "{wording.amount(item.amount)}"
  if item.amount != item.entry.amount {
    <small class="under">" of {wording.amount(item.entry.amount)}"</small>
  }
}

pub view Parts(item: AgedItem) {
  if item.parts.is_empty() { return }
  <ul class="parts" aria-label="Cleared from {item.entry.description}">
    for i, part in item.parts key i {
      <li>
        <strong>" {wording.amount(part.amount)}"</strong>
        " cleared on {wording.day(part.date)}: {part.reason}"
      </li>
    }
  </ul>
}
