// The list of items by age, as a file for a spreadsheet.
import csv
import time
import server/backend { Request, User }
import server/http
import server/sheets as downloads
import ./ageing
import ./ageing { Standing }
import ./state { database }

const headings: List<Text> = [
  "Account", "Assigned to", "Item", "Amount", "First date", "Own age", "Combined age", "Band",
  "Standing",
]

table label(standing: Standing) -> Str {
  :carried        => "Accepted as open"
  :marked_cleared => "Clearing not yet accepted"
  :new            => "Not yet accepted"
}

pub fn download(user: User, request: Request) -> http.Response {
  today = time.date(Clock.now())
  database.read(request, db => {
    var file = csv.Writer.for_people(',', [:words, :words, :words])
    file.write_row(headings)
    for open in ageing.open_items(db, user, today) {
      item = open.item
      file.write_row([
        open.account,
        open.assignee,
        "{item.entry.description}",
        "{item.entry.amount}",
        "{item.entry.first_date}",
        "{item.own_age}",
        "{item.age}",
        "{open.band.label}",
        "{label(open.standing)}",
      ])
    }

    downloads.download("open-items-{today}.csv", file)
  })
}
