// Every open item that may be an old one come back.
import ../../src/ageing
import ./badges { StandingBadge }
import ./layout { Shell }
import ./look_alike_card { LookAlikeCard }
import ./wording

view LookAlikesScreen() at "/look-alikes" in Shell {
  live report = await Server.ageing.report()
  live found = @report.items.filter(open => not open.item.forerunners.is_empty())

  <title>"Look-alikes"</title>
  <header>
    <hgroup>
      <h1>"Look-alikes"</h1>
      <p>
        "Open items that may be standing in for a cleared one of the same amount, as of {wording.day(@report.today)}"
      </p>
    </hgroup>
  </header>
  if @found.is_empty() { <p class="empty">"No cleared item has come back."</p> }
  <div class="stack">
    for open in @found key open.item.id {
      <LookAlikeCard item={open.item}>
        <div class="row">
          <StandingBadge standing={open.standing}/>
          <a href="/accounts/{open.sheet_id.account_id}/{open.sheet_id.month}">{open.account}</a>
        </div>
      </LookAlikeCard>
    }
  </div>
}
