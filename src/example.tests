// Follows README.md's example press by press, from an empty server.
import test_tabs { BrowserTab, css, open_tab }
import server/scenarios { checkpoint }
import ./main { play }
import ./office { add_by_form, mailed_code, rows, sign_in_by_form }

// Returns Ann's window, in which she's signed in.
fn invite_ann(admin: BrowserTab) -> BrowserTab {
  since = checkpoint()
  admin.click("People")
  admin.type("Their name", "Ann")
  admin.type("Their email", "ann@example.com")
  admin.click("Invite")
  ann = open_tab("/reset#{mailed_code("ann", since)}", browser: "private")
  ann.type("Password", "a-password")
  ann.click("Set password")
  ann.click("Sign in with it")
  sign_in_by_form(ann, "ann", "a-password")
  ann
}

test "in README.md's example, an item that's cleared and entered again keeps its age"
    with scenarios, test_tabs {
  set_time_limit(2m)
  play(() => {
    admin = open_tab("/")
    sign_in_by_form(admin, "admin", "a-password")
    ann = invite_ann(admin)

    admin.click("Accounts")
    admin.click("New account")
    admin.type("Number", "1010")
    admin.type("Name", "Bank")
    admin.type("Assigned to", "Ann")
    admin.type("First month to check", "October 2026")
    admin.click("Add account")

    ann.click("Accounts")
    ann.click("Bank")
    ann.click("Enter balances")
    ann.type("Balance in the books", "1480")
    ann.type("Balance on the statement", "1000")
    ann.click("Save balances")
    expect ann.is_disabled("Hand in") and ann.texts(css(".sums dd"))[4] == "480.00"
    add_by_form(ann, "Deposit", "480", "2026-06-01")
    expect rows(ann, ".open-items") == ["Deposit New | Jun 1, 2026 | 152 days | 480.00"]
    ann.click("Hand in")

    admin.click("Bank")
    admin.click("Accept")
    admin.click("Accept for good")

    ann.click("Accounts")
    ann.click("Bank")
    expect rows(ann, ".open-items") == ["Deposit | Jun 1, 2026 | 182 days | 480.00"]
    ann.click("Clear Deposit")
    ann.type("How it cleared", "Credited")
    ann.type("Cleared on", "2026-11-10")
    ann.click("Mark cleared")
    add_by_form(ann, "Timing", "480", "2026-11-20")
    expect ann.is_visible("480.00 was cleared, and came back")
    expect ann.is_visible("Combined age 182 days, against 10 days on its own")
  })
}
