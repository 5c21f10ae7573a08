// The boxes that tick a sheet's carried items, so that they can be cleared together.
import extra/data_table/selection { Selection }
import ../../src/aged_item { AgedItem }

pub type Ticks = Selection<AgedItem>

// `items` are all those that have a box.
pub view TickBar(items: [AgedItem], edit ticks: Ticks, on.clear) {
  live count = items.count(item => @ticks.picked.has(item.id))

  <div class="row tick-bar">
    <label>
      <input
        type="checkbox"
        data-never-store=""
        checked={@count == items.size}
        on.change={@ticks.set(items.map(item => (item.id, item)), checked)}
      />
      "Tick all carried items"
    </label>
    if @count > 0 {
      <small class="muted end">"{@count} ticked"</small>
      <button on.click={on.clear()}>"Clear ticked"</button>
    }
  </div>
}

// Enter stands in for the button, which may be hundreds of tab stops away.
pub view TickBox(item: AgedItem, edit ticks: Ticks, children: view(), on.clear) {
  <div class="tick">
    <label>
      <input
        type="checkbox"
        aria-label="Tick {item.entry.description}"
        data-never-store=""
        checked={@ticks.picked.has(item.id)}
        on.change={@ticks.set([(item.id, item)], checked)}
        on.keydown.enter.prevent={on.clear()}
      />
    </label>
    <div>children()</div>
  </div>
}
