// Where a sheet stands, and the buttons that move it on.
import calls
import locale
import widgets/dialog
import widgets/toasts
import ../../src/sheets { ShownSheet }
import ./remark_dialog { RemarkDialog }
import ./wording
import ../../src/review

pub view NextStep(sheet: ShownSheet, is_editing: Bool, on.step_in) {
  live decision = calls.deciding_on(sheet.version)
  var is_returning = false

  if sheet.status is :returned
      and sheet.last_step is some(step)
      and step.deed is :returned(reason) {
    <div class="alert danger returned">
      <p><strong>"{step.who} returned this sheet: "</strong>{reason}</p>
    </div>
  }
  <div class="card next-step">
    <p role="status">{standing(sheet, is_editing)}</p>
    if is_editing {
      <HandInButton sheet={sheet}/>
    } else if sheet.allowed.has(:prepare) {
      <button on.click={on.step_in()}>"Work on it anyway"</button>
    }
    if sheet.allowed.has(:take_back) {
      <button on.click={await Server.review.take_back(@decision.seen)}>"Take back"</button>
    }
    if sheet.allowed.has(:review) {
      <button on.click={@is_returning = true}>"Return"</button>
      <button
        class="primary"
        on.click={
          if await dialog.confirm(
            "Accept this sheet?",
            detail: consequences(sheet),
            accept: "Accept for good",
          ) {
            await Server.review.accept(@decision.seen)
          }
        }
      >
        "Accept"
      </button>
    }
  </div>
  if @is_returning {
    <RemarkDialog
      title="Return this sheet"
      label="What needs to change?"
      button="Return sheet"
      on.send={await Server.review.send_back(@decision.seen, value)}
      on.close={@is_returning = false}
    />
  }
}

// This has a decision of its own, so that having the sheet returned doesn't stop the next press.
view HandInButton(sheet: ShownSheet) {
  live decision = calls.deciding_on(sheet.version)

  <button
    class="primary"
    disabled={sheet.obstacle is not none}
    on.click={
      await Server.review.hand_in(@decision.seen)
      toasts.show("The sheet has been handed in.", kind: :success)
    }
  >
    "Hand in"
  </button>
}

fn standing(sheet: ShownSheet, is_editing: Bool) -> Text {
  last_step = sheet.last_step.map(step => "by {step.who} on {locale.moment_date(step.at)}") else ""
  if sheet.status is :accepted { return "Accepted {last_step}. It can no longer change." }
  if sheet.is_closed { return "This account has been closed." }
  if sheet.status is :handed_in {
    if sheet.allowed.has(:review) { return "Handed in {last_step}. It's ready for your review." }
    return "Handed in {last_step}. It's waiting for a controller who didn't prepare it."
  }

  if is_editing {
    return sheet.obstacle else "The open items explain the whole difference."
  }

  if not sheet.allowed.has(:prepare) { return "{sheet.assignee} is preparing this sheet." }
  "{sheet.assignee} is preparing this sheet. If you change it, someone else will have to accept it."
}

fn consequences(sheet: ShownSheet) -> Text {
  if sheet.open.is_empty() { return "It has no open items. This can't be undone." }
  items = sheet.open.size.with_noun("open item", "open items")
  var text = "{items} of {wording.amount(sheet.sums.open_total)} in all will carry forward. "
  look_alikes = sheet.open.count(line => not line.item.forerunners.is_empty())
  if look_alikes > 0 {
    text += "{look_alikes.with_noun("look-alike", "look-alikes")} will keep the combined age. "
  }

  text + "Amounts and first dates are then fixed, and this can't be undone."
}
