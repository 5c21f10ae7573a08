import test_tabs
import server/scenarios
import ./main { play }
import ./office { office_in_january, open_office, rows, sheet_tab }
import ./sheets

test "amounts are read as a spreadsheet writes them" {
  expect read_amount(each("1,250.10", "1250.1")) == some(1_250.10)
  expect read_amount(each("(1,250.10)", "-1,250.10")) == some(-1_250.10)
  expect read_amount(
    each(
      "",
      "0",
      "12,50",
      "1.250,10",
      "1.250",
      "1.255",
      "--5",
      "(-5)",
      "(5",
      "1e3",
      "1,000,000,000,000",
    )
  ) is none
}

test "a comma that doesn't mark thousands is refused, as it is in the form" {
  expect read_amount(each("0,250", ",500", "1234,567", "(0,250)", "00,500.10")) is none
}

test "digits with commas are read just when their number is written that way" {
  var texts: List<Text> = [""]
  for _ in 0..9 {
    texts = texts.flat_map(text => ["{text}0", "{text}7", "{text},"])
    for text in texts.filter(it => it.has(',')) {
      number = text.replace(",", "").to_int() else 0
      expected = if number.with_commas() == text { some(number * 100) } else { none }
      expect (text, read_amount(text)?.units) == (text, expected)
    }
  }
}

test "rows are pasted all together or not at all" with scenarios, test_tabs {
  play(() => {
    office = open_office()
    tab = sheet_tab(office.ann, office.bank("2026-11"))
    tab.click("Paste rows")
    tab.type("Rows", "Deposit\t480\t2026-06-01\n\nCheck 88\t(1,250.10)\t2026-12-01")
    tab.click("Add items")
    expect tab.is_visible("Line 3: That date is after this sheet's month.")
    tab.type("Rows", "Deposit\t480\t2026-06-01\r\nCheck 88\t(1,250.10)\t2026-11-29\r\n")
    tab.click("Add items")
    expect rows(tab, ".open-items") == [
      "Deposit New | Jun 1, 2026 | 182 days | 480.00",
      "Check 88 New | Nov 29, 2026 | 1 day | -1,250.10",
    ]
  })
}

test "blank lines aren't rows, but count toward a line's number" with scenarios {
  play(() => {
    office = office_in_january("2026-11")
    id = office.bank("2026-11")
    expect office.ann.send(Server.pasting.add_items(id, "\n \n\t\n")) fails e
      and e.message == "Paste at least one row."
    too_late = "Deposit\t480\t2026-06-01\n\nFee\t-15\t2026-12-01"
    expect office.ann.send(Server.pasting.add_items(id, too_late)) fails e
      and e.message == "Line 3: That date is after this sheet's month."
    expect office.open_on("2026-11").is_empty()
  })
}

test "a sheet takes 500 new items" with scenarios {
  play(() => {
    office = open_office()
    (id, row) = (office.bank("2026-11"), "Fee\t999,999,999,999.99\t2026-11-01\n")
    office.ann.send(Server.pasting.add_items(id, row.repeat(500)))
    expect office.ann.send(Server.pasting.add_items(id, row)) fails e
      and e.message == "A sheet takes up to 500 new items."
    expect office.ann.send(Server.sheets.get(id)).sums.open_total == 499_999_999_999_995.00
  })
}
