"""Starts the built server, and fills it through the calls that the page makes."""
import calendar
import contextlib
import csv
import datetime
import http.client
import io
import json
import os
import re
import subprocess
import tempfile
import time
import uuid
from concurrent.futures import ThreadPoolExecutor

PORT = int(os.environ.get("PORT", 8080))
PASSWORD = "a-password"
TODAY = datetime.datetime.now(datetime.timezone.utc).date()


def month(ago):
    year, index = divmod(TODAY.year * 12 + TODAY.month - 1 - ago, 12)
    return f"{year}-{index + 1:02}"


def days_from_15th(first_month, until):
    return (until - datetime.date.fromisoformat(f"{first_month}-15")).days


def last_day(of_month):
    year, number = map(int, of_month.split("-"))
    return datetime.date(year, number, calendar.monthrange(year, number)[1])


class Person:
    """Someone who is signed in, or with no name, a visitor."""

    def __init__(self, name=None):
        self.cookie = ""
        if name:
            login = {"email": f"{name}@example.com", "password": PASSWORD}
            headers, _ = self.send("POST", "/_calls/account/sign_in", json.dumps(login))
            self.id = headers["stet-signed-in"]
            self.cookie = "; ".join(it.split(";")[0] for it in headers.get_all("set-cookie"))

    def send(self, method, path, body=None):
        with contextlib.closing(http.client.HTTPConnection("127.0.0.1", PORT, timeout=120)) as link:
            link.request(method, path, body, {
                "Content-Type": "application/json",
                "Cookie": self.cookie,
                "Idempotency-Key": str(uuid.uuid4()),
            })
            reply = link.getresponse()
            content = reply.read()
        assert reply.status == 200, f"{path} answered {reply.status}: {content[:200]}"
        return reply.headers, content

    def call(self, export, **arguments):
        return json.loads(self.send("POST", f"/_calls/{export}", json.dumps(arguments))[1])

    def download(self):
        text = self.send("GET", "/open-items.csv")[1].decode("utf-8-sig")
        return list(csv.DictReader(io.StringIO(text)))


class Office:
    """Ann prepares every account, and the admin reviews."""

    def __init__(self, ann, admin):
        self.ann, self.admin = ann, admin

    def add_accounts(self, numbers, first_month, fill):
        """Calls `fill` with the id of each new account, several at a time."""

        def add(number):
            details = {"number": f"{number:05}", "name": f"Bank {number}", "assignee_id": self.ann.id}
            fill(self.admin.call("ledger/add", details=details, first_month=first_month))

        with ThreadPoolExecutor(4) as pool:
            list(pool.map(add, numbers))

    def clear_all(self, id, reason):
        lines = self.ann.call("sheets/get", id=id)["open"]
        if lines:
            ticked = {line["item"]["id"]: line["item"]["amount"] for line in lines}
            date = f"{id['month']}-10"
            self.ann.call("carried/clear_ticked", id=id, ticked=ticked, date=date, reason=reason)

    def paste_cheques(self, id, numbers):
        """Each is dated the 15th, and its amount comes from its number."""
        rows = [
            f"Cheque {100000 + it} to Acme Supplies Ltd\t-{100 + it}.25\t{id['month']}-15"
            for it in numbers
        ]
        self.ann.call("pasting/add_items", id=id, rows="\n".join(rows))

    def hand_in(self, id):
        sheet = self.ann.call("sheets/get", id=id)
        balances = {"books": sheet["sums"]["open_total"], "statement": "0.00"}
        self.ann.call("preparing/set_balances", id=id, change={"was": None, "now": balances})
        self.ann.call("review/hand_in", seen=revised(sheet["version"]))
        return revised(revised(sheet["version"]))

    def finish(self, id):
        self.admin.call("review/accept", seen=self.hand_in(id))


def revised(version):
    return {**version, "revision": version["revision"] + 1}


@contextlib.contextmanager
def serving(folder):
    """Runs the server on the data in `folder`, and gives a function that waits for its log."""
    log = os.path.join(folder, "log")
    settings = {
        "PORT": str(PORT),
        "DATA": os.path.join(folder, "data"),
        "SMTP": "log",
        "ADMIN_EMAIL": "admin@example.com",
        "ADMIN_PASSWORD": PASSWORD,
    }
    with open(log, "w") as out:
        server = subprocess.Popen(
            [os.environ["PROGRAM"]], env=os.environ | settings, stdout=out, stderr=out
        )

    def wait_for(pattern):
        for _ in range(6000):
            with open(log) as lines:
                text = lines.read()
            if found := re.search(pattern, text):
                return found
            assert server.poll() is None, text
            time.sleep(0.1)
        raise TimeoutError(f"the server never logged {pattern}")

    try:
        wait_for(r"ready \d+")
        yield wait_for
    finally:
        server.terminate()
        server.wait()


def invite_ann(wait_for):
    admin = Person("admin")
    admin.call("people/invite", name="ann", email="ann@example.com", role="accountant")
    Person().call("reset/set_password", code=wait_for(r"/reset#(\w+)")[1], password=PASSWORD)
    return Office(Person("ann"), admin)


@contextlib.contextmanager
def new_office():
    with tempfile.TemporaryDirectory() as folder, serving(folder) as wait_for:
        yield invite_ann(wait_for)
