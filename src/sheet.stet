// One account's check for one month, as it's saved. What's worked out from that is in the parts.
import time { Date, YearMonth }
import server/backend_uploads { SavedFile }
import ../share/item
import ../share/item { Cleared, ClearedId, Clearing, Entry, Forerunner, Item, Portion, Remark }
import ../share/money { Balance, Money }

part sheet/sums, sheet/look_alikes, sheet/outstanding, sheet/next_month, sheet_proofs

pub data SheetId { account_id: Text, month: YearMonth }

pub type Status = draft | returned | handed_in | accepted

pub fn Status.is_editable(self) -> Bool {
  claim result == (self != :handed_in and self != :accepted)

  self is :draft | :returned
}

// What a sheet takes over from the month before. `watched` has the items and parts that were
// cleared in the last year, and haven't come back or been ruled settled.
pub data Opening { items: List<Item> = [], watched: List<Cleared> = [] }

pub data Balances { books: Balance, statement: Balance }
pub data NewItem { id: Text, entry: Entry }
pub data Attachment { id: Text, file: SavedFile }

// All that a preparer can change. The carried items aren't in here, so no edit can reach them.
pub data Work {
  balances: Balances? = none,
  added: List<NewItem> = [],
  clearings: Map<Text, Clearing> = Map(),  // by the carried item's id
  notes: Map<Text, Remark> = Map(),        // by the carried item's id
  files: List<Attachment> = [],
}

// A reviewer's finding that a cleared item really was settled, so its look-alike is a coincidence.
// If it's about one part of the item, `part_month` is the month of the sheet that cleared that.
pub data Ruling { item_id: Text, reviewer_id: Text, reason: Remark, part_month: YearMonth? = none }

pub fn Ruling.cleared_id(self) -> ClearedId {
  ClearedId { item_id: @item_id, part_month: @part_month }
}

// `revision` goes up with each change, so that a decision can name the version that it's about.
pub data Sheet {
  month: YearMonth,
  opening: Opening = Opening {},
  work: Work = Work {},
  status: Status = :draft,
  preparer_ids: List<Text> = [],
  rulings: List<Ruling> = [],
  revision: Int = 0,
  // Accepting sets this, so it's missing where a release from before `passes_ages_on` did that.
  passed_ages_on: Bool = false,
}

pub fn Sheet.preparers_with(self, user_id: Str) -> List<Text> {
  var ids = @preparer_ids
  if not ids.has(user_id) { ids.push(user_id) }
  ids
}

pub fn Opening.item(self, id: Str) -> read Item? { @items.first_where(it => it.id == id) }

pub fn Opening.can_give(self, item_id: Str, portion: Portion) -> Bool {
  @item(item_id) is some(carried) and carried.can_give(portion)
}
