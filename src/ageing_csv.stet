// The list of items by age, as a file for a spreadsheet.
import csv
import time { Date }
import server/backend { Request, User }
import server/http
import server/sheets as downloads
import ./ageing
import ./ageing { OpenItem, Standing }
import ./state { database, State }

const headings: List<Text> = [
  "Account", "Assigned to", "Item", "Amount", "First date", "Own age", "Combined age", "Band",
  "Standing", "Original amount",
]

table label(standing: Standing) -> Str {
  :carried        => "Accepted as open"
  :marked_cleared => "Clearing not yet accepted"
  :new            => "Not yet accepted"
}

pub fn download(user: User, request: Request) -> http.Response {
  today = time.date(Clock.now())
  database.read(request, db => {
    var file = csv.Writer.for_people(',', [:words, :words, :words])
    file.write_row(headings)
    for row in rows(db, user, today) { file.write_row(row) }
    downloads.download("open-items-{today}.csv", file)
  })
}

fn rows(db: State, user: User, today: Date) -> List<List<Text>> {
  spec items = ageing.open_items(db, user, today)
  claim result.size == items.size
  claim every i in 0..items.size {
    says(result[i], "Amount", "{items[i].item.amount}")
      and says(result[i], "Original amount", "{items[i].item.entry.amount}")
      and says(result[i], "First date", "{items[i].item.entry.first_date}")
      and says(result[i], "Own age", "{items[i].item.own_age}")
      and says(result[i], "Combined age", "{items[i].item.age}")
  }

  ageing.open_items(db, user, today).map(open => cells(open))
}

// The row has this text under that heading.
spec fn says(row: [Text], heading: Str, text: Str) -> Bool {
  row.size == headings.size and any i in 0..row.size { headings[i] == heading and row[i] == text }
}

fn cells(open: OpenItem) -> List<Text> {
  item = open.item
  [
    open.account,
    open.assignee,
    "{item.entry.description}",
    "{item.amount}",
    "{item.entry.first_date}",
    "{item.own_age}",
    "{item.age}",
    "{open.band.label}",
    "{label(open.standing)}",
    "{item.entry.amount}",
  ]
}
