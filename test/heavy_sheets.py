#!/usr/bin/env python3
"""Nothing that goes through all the accounts may need memory for all of their sheets at once.

This office has more in its sheets than one request may hold, which is 256 MiB, and nearly all
of it is text that no overview shows. Every query that needs no arguments has to answer, including
any that's added later, and the overviews have to have every row.
"""
import glob
import os
import re
import sys
from collections import Counter

sys.path.insert(0, os.path.join(os.path.dirname(__file__), "support"))
from office import TODAY, days_from_15th, month, new_office

ACCOUNTS = 75
LONGEST_REASON = "𝄞" * 1000  # An account clears 1,000 cheques with this, which takes 4 MB.


def queries_without_arguments():
    """Gives each one's name, and whether it's only for staff."""
    for path in sorted(glob.glob(os.path.join(os.path.dirname(__file__), "../src/*.stet"))):
        with open(path) as source:
            queries = re.findall(r"export query (\w+)\(([^)]*)\)", source.read())
        for name, parameters in queries:
            types = re.findall(r": ([^,\s]+)", parameters)
            if all(it in ("User", "Staff", "State", "Now") or it.endswith("?") for it in types):
                yield f"{os.path.basename(path).removesuffix('.stet')}/{name}", "Staff" in types


def check(office, stage, listed):
    """`listed` has the number of rows in an account's part of the list by age, by their month."""
    print(f"checking {stage}", flush=True)
    queries = dict(queries_without_arguments())
    assert "board/get" in queries and "ageing/report" in queries, queries
    for query, is_for_staff in queries.items():
        for person in [office.admin] if is_for_staff else [office.admin, office.ann]:
            person.call(query)

    for ago, count in [(4, 500), (3, 1000), (2, 1), (1, 1)]:
        rows = office.admin.call("board/get", month=month(ago))["sheets"]
        assert Counter(it["open_count"] for it in rows) == {count: ACCOUNTS}

    ages = {days_from_15th(since, TODAY): count * ACCOUNTS for since, count in listed.items()}
    assert Counter(it["item"]["age"] for it in office.admin.call("ageing/report")["items"]) == ages
    assert Counter(int(it["Combined age"]) for it in office.admin.download()) == ages


with new_office() as office:
    heavy = []

    def fill(account_id):
        first, second, third = ({"account_id": account_id, "month": month(it)} for it in (4, 3, 2))
        for id, numbers in [(first, range(500)), (second, range(500, 1000))]:
            office.paste_cheques(id, numbers)
            office.finish(id)
        office.clear_all(third, LONGEST_REASON)
        office.paste_cheques(third, [1000])
        heavy.append(third)

    office.add_accounts(range(ACCOUNTS), month(4), fill)
    unreviewed = {month(4): 500, month(3): 500, month(2): 1}
    check(office, "drafts with long clearings", unreviewed)

    versions = [office.hand_in(id) for id in heavy]
    check(office, "sheets that are waiting for a review", unreviewed)

    for version in versions:
        office.admin.call("review/accept", seen=version)
    check(office, "accepted sheets, and those that watch their clearings", {month(2): 1})
