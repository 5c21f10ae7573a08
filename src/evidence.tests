import test_tabs { css }
import server/scenarios { anonymous, kill, start, wait }
import ./main { play }
import ./office { attaching, invited, open_office, sheet_tab }
import ./sheets

with scenarios

test "a preparer attaches a file and removes it" with test_tabs {
  play(() => {
    office = open_office()
    tab = sheet_tab(office.ann, office.bank("2026-11"))
    tab.add_file("november.txt", "text/plain", "Closing balance".bytes)
    tab.type(css("input[type=file]"), "november.txt")
    wait(1s)
    expect tab.texts(css(".files a")) == ["november.txt"]
    tab.click("Remove november.txt")
    tab.click("Remove")
    expect tab.count(css(".files a")) == 0
  })
}

test "an accepted sheet's file lasts, can't be changed, and is kept from other accountants" {
  play(() => {
    (office, (bo, _)) = (open_office(), invited("bo"))
    id = office.bank("2026-11")
    office.ann.send(attaching(id, "november.txt"))
    office.finish(id)
    file_id = office.ann.send(Server.sheets.get(id)).files[0].id
    expect office.ann.send(Server.evidence.detach(id, file_id)) fails e and e.kind is :forbidden
    expect office.ann.send(attaching(id, "late.txt")) fails e and e.kind is :forbidden

    kill()
    start([])
    wait(3h)
    path = "/files/{id.account_id}/2026-11/{file_id}"
    expect office.cora.get(path).body == "Closing balance"
    expect bo.get(path).status() == 404 and anonymous().get(path).status() == 401
  })
}

test "a sheet takes ten files" {
  play(() => {
    office = open_office()
    for number in 1..=10 {
      office.ann.send(attaching(office.bank("2026-11"), "{number}.txt"))
    }

    expect office.ann.send(attaching(office.bank("2026-11"), "11.txt")) fails e
      and e.message == "A sheet takes up to 10 files."
  })
}

test "a file may have 10 MB, and no more" {
  set_time_limit(2m)
  play(() => {
    office = open_office()
    id = office.bank("2026-11")
    expect office.ann.send(attaching(id, "over.txt", content: "x".repeat(10_000_001))) fails e
      and e.message == "That file is too large."
    office.ann.send(attaching(id, "full.txt", content: "x".repeat(10_000_000)))
    expect office.ann.send(Server.sheets.get(id)).files.map(it => it.name) == ["full.txt"]
  })
}
