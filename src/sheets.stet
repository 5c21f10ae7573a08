// A sheet as its screen shows it.
import fields
import time { YearMonth }
import server/backend { Now, Tx, User }
import ../share/item { ClearedId, Clearing, Forerunner, Item, Remark }
import ../share/money { Money }
import ./access
import ./access { Action }
import ./aged_item { AgedItem }
import ./history { Deed, Event }
import ./people { name_of }
import ./saving
import ./sheet { Balances, Ruling, Sheet, SheetId, Status }
import ./sheet_rules { unlocked }
import ./state { State }

// The sheet as someone saw it when they decided on it.
pub data Version { id: SheetId, revision: Int }

pub data Sums { balances: Balances?, difference: Money?, open_total: Money, unexplained: Money? }

// If the item takes on an age on this sheet, `age_source` is the id of the cleared item that it's
// from.
pub data Line {
  item: AgedItem,
  is_carried: Bool,
  has_clearing: Bool,
  note: Remark?,
  age_source: ClearedId?,
}

pub data ClearedLine { item: AgedItem, clearing: Clearing }

pub Line is fields.Fields
pub ClearedLine is fields.Fields

pub data ShownRuling { key id: ClearedId, cleared: Forerunner, reviewer: Text, reason: Remark }
pub data ShownFile { key id: Text, name: Text }
pub data ShownEvent { who: Text, at: Moment, deed: Deed }

// The newest event comes first. If there are more, `earlier` is the cursor for their page.
pub data HistoryPage { events: List<ShownEvent>, earlier: Text? }

pub data ShownSheet {
  version: Version,
  account_number: Text,
  account_name: Text,
  assignee: Text,
  is_closed: Bool,
  months: List<YearMonth>,
  status: Status,
  last_step: ShownEvent?,
  obstacle: Text?,  // why it can't be handed in yet
  preparers: List<Text>,
  sums: Sums,
  open: List<Line>,
  cleared: List<ClearedLine>,
  rulings: List<ShownRuling>,
  files: List<ShownFile>,
  history: HistoryPage,
  allowed: List<Action>,
  // Whether the user is assigned the account or has worked on this sheet. Anyone else is asked
  // before they begin, since they could no longer accept it.
  is_mine: Bool,
}

// The revision goes with these figures, and every open or cleared item has its amount and its
// combined age.
spec fn ShownSheet.shows(self, id: SheetId, sheet: Sheet) -> Bool {
  (open, cleared) = (sheet.open_items(), sheet.marked_cleared_here())
  @version == Version { id, revision: sheet.revision }
    and @sums.balances == sheet.work.balances
    and @open.size == open.size
    and (every i in 0..open.size {
      @open[i].item.shows(open[i], open[i].open_amount(), id.month.last_day())
    })
    and @cleared.size == cleared.size
    and every i in 0..cleared.size {
      @cleared[i].item.shows(cleared[i].item, cleared[i].amount(), cleared[i].clearing.date)
    }
}

fn sums_of(sheet: Sheet) -> Sums {
  Sums {
    balances: sheet.work.balances,
    difference: sheet.difference(),
    open_total: sheet.open_total(),
    unexplained: sheet.unexplained(),
  }
}

fn line_of(sheet: Sheet, item: Item, age_sources: Map<Text, ClearedId>) -> Line {
  Line {
    item: AgedItem(item, item.open_amount(), sheet.month.last_day()),
    is_carried: not sheet.work.added.any(new => new.id == item.id),
    has_clearing: sheet.work.clearings.has(item.id),
    note: sheet.work.notes.get(item.id),
    age_source: age_sources.get(item.id),
  }
}

fn shown_ruling(db: State, sheet: Sheet, ruling: Ruling) -> ShownRuling {
  id = ruling.cleared_id()
  ShownRuling {
    id,
    cleared: sheet.ruled_on(id),
    reviewer: name_of(db, ruling.reviewer_id),
    reason: ruling.reason,
  }
}

fn shown_event(db: State, event: Event) -> ShownEvent {
  ShownEvent { who: name_of(db, event.user_id), at: event.at, deed: event.deed }
}

fn history_page(db: State, user: User, id: SheetId, cursor: Str) -> HistoryPage {
  page = access.history(db, user, id, cursor)
  HistoryPage { events: page.items.map(event => shown_event(db, event)), earlier: page.next }
}

export query get(user: User, db: State, now: Now, id: SheetId) -> ShownSheet {
  claim if succeeds {
    db.sheets.row((id.account_id, id.month)) is some(row) and result.shows(id, unlocked(row))
  }

  account = access.account(db, user, id.account_id)
  sheet = access.sheet(db, user, id, :read)
  age_sources = sheet.age_sources()
  ShownSheet {
    version: Version { id, revision: sheet.revision },
    account_number: account.number,
    account_name: account.name,
    assignee: name_of(db, account.assignee_id),
    is_closed: account.is_closed,
    months: account.first_month.through(account.current_month),
    status: sheet.status,
    last_step: access.last_step(db, user, id).map(event => shown_event(db, event)),
    obstacle: sheet.obstacle(time.date(now)),
    preparers: sheet.preparer_ids.map(preparer_id => name_of(db, preparer_id)),
    sums: sums_of(sheet),
    open: sheet.open_items().map(item => line_of(sheet, item, age_sources)),
    cleared: sheet.marked_cleared_here().map(it => ClearedLine {
      item: AgedItem(it.item, it.amount(), it.clearing.date),
      clearing: it.clearing,
    }),
    rulings: sheet.rulings.map(ruling => shown_ruling(db, sheet, ruling)),
    files: sheet.work.files.map(it => ShownFile { id: it.id, name: it.file.name }),
    history: history_page(db, user, id, ""),
    allowed: Action.all.filter(action => access.refusal(user, account, sheet, action) is none),
    is_mine: access.is_involved(user, account, sheet),
  }
}

export query earlier_history(user: User, db: State, id: SheetId, cursor: Text) -> HistoryPage {
  _ = access.sheet(db, user, id, :read)
  history_page(db, user, id, cursor)
}

// A comment isn't part of the sheet, so it can follow the acceptance, and makes nobody a preparer.
export mutation comment(user: User, edit db: State, edit tx: Tx, id: SheetId, text: Remark) {
  _ = access.sheet(db, user, id, :comment)
  saving.record(edit db, edit tx, id, :commented(text))
}
