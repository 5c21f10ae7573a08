// These tests break each rule in `State.rules` on purpose. The mutations never do, so nothing else
// would notice if a rule were weakened or removed.
import ./office { month }

fn bank() -> Account {
  Account { number: "1010", name: "Bank", assignee_id: "ann", first_month: month("2027-01") }
}

// Returns the name of the rule that stops this edit, or none. Ann is an accountant, Aldo is an
// auditor, and everyone else is a controller.
fn broken_rule(before: State, user_id: Str, make_edit: fn(edit State)) -> Text? {
  role: Role = match user_id {
    "ann" => :accountant
    "aldo" => :auditor
    else => :controller
  }

  var after = copy before
  var tx = saved_state.fake_tx(user_id, month("2027-02").first_day().start_of_day(), role.rank())
  make_edit(edit after)
  saved_state.run_rules(before, after, edit tx)
  tx.broken_rule.map(broken => "{broken.text()}")
}

test "only a controller can set someone else's name" {
  expect broken_rule(State {}, each("ann", "cora"), db => db.names.put("ann", "Ann")) is none
  expect broken_rule(State {}, "aldo", db => db.names.put("ann", "Ann"))
    == "only a controller can set someone else's name"
}

test "only a controller sets up or changes an account" {
  expect broken_rule(State {}, "cora", db => db.accounts.put("bank", bank())) is none
  expect broken_rule(State {}, each("ann", "aldo"), db => db.accounts.put("bank", bank()))
    == "only a controller sets up or changes an account"
}
