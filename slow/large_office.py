#!/usr/bin/env python3
"""Opens every overview of an office that has pasted and cleared its cheques for 13 months.

    stet build && PROGRAM=tmp/main slow/large_office.py [ACCOUNTS CHEQUES]

The two usual sizes take about three minutes together, and 4 GB each of memory and of disk.
"""
import os
import sys
from collections import Counter

sys.path.insert(0, os.path.join(os.path.dirname(__file__), "../test/support"))
from browser import open_tab
from office import TODAY, days_from_15th, last_day, month, new_office

MONTHS = [month(ago) for ago in range(14, 1, -1)]


def check(accounts, cheques):
    with new_office() as office:

        def fill(account_id):
            for count, each_month in enumerate(MONTHS):
                id = {"account_id": account_id, "month": each_month}
                office.clear_all(id, f"Cleared on the bank statement for {each_month}")
                office.paste_cheques(id, range(count * cheques, (count + 1) * cheques))
                office.finish(id)

        office.add_accounts(range(accounts), MONTHS[0], fill)

        for shown, status in [(month(1), "draft"), (month(2), "accepted")]:
            rows = office.admin.call("board/get", month=shown)["sheets"]
            age = days_from_15th(month(2), last_day(shown))
            figures = Counter((it["status"], it["open_count"], it["oldest_age"]) for it in rows)
            assert figures == {(status, cheques, age): accounts}, figures
            assert len({it["number"] for it in rows}) == accounts

        assert len(office.ann.call("board/get", month=None)["waiting"]) == accounts

        total, age = accounts * cheques, days_from_15th(month(2), TODAY)
        items = [it["item"] for it in office.admin.call("ageing/report")["items"]]
        assert Counter(it["age"] for it in items) == {age: total}
        assert len({it["id"] for it in items}) == total

        rows = office.admin.download()
        assert Counter(it["Combined age"] for it in rows) == {str(age): total}
        assert len({(it["Account"], it["Item"]) for it in rows}) == total

        with open_tab(office.admin) as tab:
            tab.expect("/", f"1–25 of {accounts:,}")
            tab.expect("/ages", f"1–25 of {total:,}")
            tab.expect("/look-alikes", "No cleared item has come back.")

    print(f"{accounts} accounts of {cheques} cheques a month are shown in full")


for size in [map(int, sys.argv[1:])] if sys.argv[1:] else [(300, 200), (100, 500)]:
    check(*size)
