// Every open item that may be an old one come back.
import ../../src/ageing
import ../../src/ageing { OpenItem }
import ./badges { StandingBadge }
import ./layout { Shell }
import ./look_alike_card { LookAlikeCard }
import ./wording

view LookAlikesScreen() at "/look-alikes" in Shell {
  live report = await Server.ageing.report()
  live found = look_alikes(@report.items)

  <title>"Look-alikes"</title>
  <header>
    <hgroup>
      <h1>"Look-alikes"</h1>
      <p>
        "Open items that may be standing in for a cleared one of the same amount, as of {wording.day(@report.today)}"
      </p>
    </hgroup>
  </header>
  if @found.is_empty() { <p class="empty">"No cleared item has come back."</p> }
  <div class="stack">
    for open in @found key open.item.id {
      <LookAlikeCard item={open.item}>
        <div class="row">
          <StandingBadge standing={open.standing}/>
          <a href="/accounts/{open.sheet_id.account_id}/{open.sheet_id.month}">{open.account}</a>
        </div>
      </LookAlikeCard>
    }
  </div>
}

// An item with a part marked cleared has two rows in the list by age, and here only that of its
// rest.
fn look_alikes(rows: [OpenItem]) -> List<OpenItem> {
  found = rows.filter(open => not open.item.forerunners.is_empty())
  with_rest = Set.of(found.filter(open => open.standing is :carried).map(open => open.item.id))
  found.filter(open => open.standing is not :marked_cleared or not with_rest.has(open.item.id))
}
