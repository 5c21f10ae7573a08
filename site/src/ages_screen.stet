// Every open item by its age today, in bands and as a list.
import icons { Icon }
import extra/data_table { DataTable, FilterOption, Query }
import ../../share/ages { Band }
import ../../share/money { Money }
import ../../src/ageing { OpenItem }
import ./badges { AgeBadge, StandingBadge }
import ./item_amounts { Amount }
import ./layout { Shell }
import ./wording

view AgesScreen(
  edit search: Text = "",
  edit filter: Text = "",
  edit sort: Text = "",
  edit page: Int = 1,
  edit page_size: Int = 25,
) at "/ages" in Shell {
  live report = await Server.ageing.report()
  live query = Query {
    search: @search,
    filter: @filter,
    sort: @sort,
    page: @page,
    page_size: @page_size,
  }

  live bands = Band.all.map(band => FilterOption { value: band.name, label: band.label })
  live columns = [
    data_table.column("item.entry.description", "Item", cell_class: "wrap", also_shows: [
      "standing",
    ]),
    data_table.column("account", "Account", filter: true, cell_class: "wrap"),
    data_table.column("assignee", "Assigned to", filter: true),
    data_table.column("item.entry.first_date", "First date"),
    data_table.column("item.age", "Age today", searchable: false),
    data_table.column("item.amount", "Amount", also_shows: ["item.entry.amount"]),
    data_table.column("band", "Band", options: @bands, hidden: true, searchable: false),
  ]
  live table = data_table.table(
    @report.items,
    row_id,
    @columns,
    @query,
    default_sort: "-item.age",
    on.query: (@search, @filter, @sort, @page, @page_size) = value.parts(),
  )

  <title>"Items by age"</title>
  <header>
    <hgroup>
      <h1>"Items by age"</h1>
      <p>
        "As of {wording.day(@report.today)}. An item stays here until its clearing has been accepted."
      </p>
    </hgroup>
    <a class="button" href="/open-items.csv" rel="external" download="">
      <Icon name={icons.download}/>"Download all"
    </a>
  </header>
  <Bands
    items={@report.items}
    chosen={@query.filter_values("band")}
    on.choose={@table.show(@query.with_filter_value("band", value))}
  />
  <DataTable table={@table} label="Open items" empty="No account has an open item.">
    view cell(open, field) {
      match field {
        "item.entry.description" => {
          <a
            class="row-link item-title"
            href="/accounts/{open.sheet_id.account_id}/{open.sheet_id.month}"
          >
            "{open.item.entry.description} "
          </a>
          <StandingBadge standing={open.standing}/>
        }
        "item.entry.first_date" => "{wording.day(open.item.entry.first_date)}"
        "item.age" => <AgeBadge item={open.item}/>
        "item.amount" => <Amount item={open.item}/>
        "band" => "{open.band.label}"
        else => "{@table.cell_text(open, field)}"
      }
    }
  </DataTable>
}

// A part that's marked cleared has a row beside the rest of its item.
fn row_id(open: OpenItem) -> Text { "{open.item.id} {open.standing.name}" }

// Signs are ignored, or an old debit and an old credit would hide each other.
fn gross(items: [OpenItem], band: Band) -> Money {
  items.filter(open => open.band == band).sum(open => open.item.amount.abs())
}

// Each band is a bar, and a button that narrows the list to it. Pressing it again chooses "".
view Bands(items: [OpenItem], chosen: [Text], on.choose: Text) {
  live largest = Band.all.map(band => gross(items, band).units).max() else 0

  <figure class="bands">
    <div>
      for band in Band.all {
        total = gross(items, band)
        is_chosen = chosen.has(band.name)
        <button
          class="plain band-{Int(band)}"
          aria-pressed={is_chosen}
          on.click={on.choose(if is_chosen { "" } else { band.name })}
        >
          <span class="bar">
            <span style.--share="{F64(total.units) * 100.0 / F64(max(@largest, 1))}%"></span>
          </span>
          <span class="muted">"{band.label} "</span>
          <strong class="number">"{wording.amount(total)} "</strong>
          <small class="muted">
            {items.count(open => open.band == band).with_noun("item", "items")}
          </small>
        </button>
      }
    </div>
    <figcaption class="muted">
      "These totals ignore signs, so that old debits and credits can't hide each other."
    </figcaption>
  </figure>
}
