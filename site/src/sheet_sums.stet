// The two balances, and how much of their difference the items explain.
import editing { Draft }
import icons { Icon }
import widgets/dialog { Dialog }
import ../../share/money { Money }
import ../../src/sheets { ShownSheet }
import ./layout { Field, FormButtons }
import ./wording
import ../../src/preparing

pub view SumsPanel(sheet: ShownSheet, is_editing: Bool) {
  live sums = sheet.sums
  var is_entering = false

  <div class="card sums">
    <dl>
      <Figure label="Books" amount={@sums.balances?.books}/>
      <Figure label="Statement" amount={@sums.balances?.statement} class="minus"/>
      <Figure label="Difference" amount={@sums.difference} class="equals"/>
      <Figure label="Open items" amount={@sums.open_total} class="minus"/>
      <Figure
        label="Unexplained"
        amount={@sums.unexplained}
        class="equals {tone(@sums.unexplained)}"
      />
    </dl>
    if is_editing {
      <button class="small" on.click={@is_entering = true}>
        <Icon name={icons.pencil}/>
        if @sums.balances is none { "Enter balances" } else { "Edit balances" }
      </button>
    }
  </div>
  if @is_entering {
    <BalancesDialog sheet={sheet} on.close={@is_entering = false}/>
  }
}

fn tone(unexplained: Money?) -> Literal {
  amount = unexplained else return "is-unknown"
  if amount == 0 { "is-even" } else { "is-off" }
}

view Figure(label: Str, amount: Money?, ...div) {
  <div ...><dt>{label}</dt><dd class="number">{wording.optional_amount(amount)}</dd></div>
}

view BalancesDialog(sheet: ShownSheet, on.close) {
  live id = sheet.version.id
  var draft = Draft.of(sheet.sums.balances)

  <Dialog aria-label="Balances" on.close={on.close()}>
    <h2>"Balances on {wording.day(@id.month.last_day())}"</h2>
    <form
      edits={edit @draft}
      key={@id}
      on.submit={
        await Server.preparing.set_balances(@id, form)
        await on.close()
      }
    >
      <Field label="Balance in the books" value={edit @draft.books} required autofocus/>
      <Field label="Balance on the statement" value={edit @draft.statement} required/>
      <p class="muted">"If money is owed, as on a card or a loan, put a minus before both."</p>
      <FormButtons label="Save balances" on.cancel={on.close()}/>
    </form>
  </Dialog>
}
