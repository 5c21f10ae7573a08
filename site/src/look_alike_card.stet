// An item that may be an old one come back, drawn on one time line with those before it.
import time { Date }
import ../../share/ages { band_of }
import ../../share/item { Forerunner }
import ../../share/money { Money }
import ../../src/aged_item { AgedItem }
import ./wording

// `children` goes in the heading, as for a button or the account's name.
pub view LookAlikeCard(item: AgedItem, children: view()) {
  <article class="card look-alike band-{Int(band_of(item.age))}">
    <header>
      <hgroup>
        <h3>"{wording.amount(amount_that_came_back(item))} was cleared, and came back"</h3>
        <p>
          "Combined age "
          <strong>{wording.days(item.age)}</strong>
          ", against {wording.days(item.own_age)} on its own"
        </p>
      </hgroup>
      children()
    </header>
    <ol>
      for i, earlier in item.forerunners key i {
        <Span
          item={item}
          title={earlier.entry.description}
          detail="{wording.day(earlier.entry.first_date)} to {wording.day(earlier.clearing.date)}. {how_cleared(earlier, item)}: {earlier.clearing.reason}"
          from={earlier.entry.first_date}
          to={earlier.clearing.date}
          class="cleared"
        />
      }
      <Span
        item={item}
        title={item.entry.description}
        detail="{how_open(item)} since {wording.day(item.entry.first_date)}"
        from={item.entry.first_date}
        to={item.aged_on}
        class="open"
      />
    </ol>
  </article>
}

// An item stays a look-alike when a part of it clears, though what's open may then match nothing.
fn amount_that_came_back(item: AgedItem) -> Money {
  if item.forerunners.any(it => it.amount() == item.amount) { return item.amount }
  (item.forerunners.last() else panic("a look-alike has a forerunner")).amount()
}

fn how_cleared(earlier: Forerunner, item: AgedItem) -> Text {
  original = earlier.entry.amount
  match earlier.clearing.portion {
    :whole if original == item.amount => "Cleared"
    :whole => "Cleared {wording.amount(original)}"
    :part(amount, _) => "Cleared {wording.share(amount, original)}"
    :all_parts => "Finished clearing the full {wording.amount(original)}"
  }
}

fn how_open(item: AgedItem) -> Text {
  if item.amount == item.entry.amount { return "Open" }
  "{wording.share(item.amount, item.entry.amount)} open"
}

view Span(item: AgedItem, title: Str, detail: Str, from: Date, to: Date, ...li) {
  live start = percent_along(item, from)

  <li ...>
    <div><span class="item-title">"{title} "</span><small class="under">{detail}</small></div>
    <div class="track" aria-hidden="true">
      <span
        style.margin-inline-start="{@start}%"
        style.width="{percent_along(item, to) - @start}%"
      ></span>
    </div>
  </li>
}

// How far a date is along the item's combined age, from 0 to 100.
fn percent_along(item: AgedItem, date: Date) -> Int {
  days_in = item.age - time.days_between(date, item.aged_on)
  (days_in * 100 / max(item.age, 1)).clamp(0, 100)
}
