#!/usr/bin/env python3
"""Lists 1,000 five-group villages on the built server, and checks its speed and some of its figures.

Each plan has six months, since there are more ways to choose six than any other number.
Then it gives a plan to a district of 300 more.
"""
import http.client, itertools, json, os, random, subprocess, time, uuid

MONTHS = "january february march april may june july august september october november december".split()
ADMIN = {"email": "admin@example.com", "password": "a-long-password"}


class Client:
    def __init__(self, port):
        self.connection, self.cookie = http.client.HTTPConnection("127.0.0.1", port), ""
        for _ in range(300):
            try:
                self.connection.connect()
                break
            except ConnectionRefusedError:
                time.sleep(0.1)
        self.call("account/sign_in", **ADMIN)

    def call(self, name, **arguments):
        headers = {"Content-Type": "application/json", "Idempotency-Key": str(uuid.uuid4()), "Cookie": self.cookie}
        self.connection.request("POST", f"/_calls/{name}", json.dumps(arguments), headers)
        reply = self.connection.getresponse()
        body = reply.read()
        assert reply.status < 300, (name, reply.status, body)
        self.cookie = reply.getheader("Set-Cookie", self.cookie).split(";")[0]
        return json.loads(body or "null")

    def add_village(self, name, groups, months, district=""):
        village = self.call("villages/add", place={"name": name, "district": district})
        for number, beans in enumerate(groups):
            answers = {"group": f"Group {number}", "held_on": "2020-01-01", "attendance": 9, "beans": beans}
            self.call("forms/add", village_id=village, entry={"answers": answers, "notes": ""})
        self.call("plans/set_months", village_id=village, change={"was": [], "now": months})
        return village


def scattered(chance):
    picks = chance.choices(range(12), k=20)
    return [picks.count(month) for month in range(12)]


def best_percent(groups, count):
    choices = itertools.combinations(range(12), count)
    return 5 * max(min(sum(beans[month] for month in months) for beans in groups) for months in choices)


def check_list(client):
    chance, villages = random.Random(1), {}
    for number in range(1000):
        groups = [scattered(chance) for _ in range(5)]
        villages[client.add_village(f"Village {number}", groups, MONTHS[:6])] = groups

    began = time.monotonic()
    listed = client.call("villages/list")
    seconds = time.monotonic() - began
    print(f"Listed {len(listed)} villages in {seconds:.2f} s.")
    assert len(listed) == 1000
    assert all(row["best_percent"] == best_percent(villages[row["id"]], 6) for row in listed[::10])

    # The aim is about a second. This leaves room for a slow machine that's running other tests.
    assert seconds < 3


def check_giving(client):
    giver = client.add_village("Sabon Gari", [], MONTHS[5:8], "Dakoro")
    district = {client.add_village(f"Village {number}", [], [], "DAKORO") for number in range(300)}
    before = {row["id"]: row.get("plan") for row in client.call("villages/list")}

    began = time.monotonic()
    count = client.call("giving/give", seen=client.call("giving/offer", village_id=giver)["gift"])
    seconds = time.monotonic() - began
    print(f"Asked about and gave a plan to {count} villages in {seconds:.2f} s.")
    after = {row["id"]: row.get("plan") for row in client.call("villages/list")}
    assert count == 300 and after == before | {village: before[giver] for village in district}
    assert seconds < 3  # The aim is about a second here too.


if __name__ == "__main__":
    settings = {"ADMIN_EMAIL": ADMIN["email"], "ADMIN_PASSWORD": ADMIN["password"], "DATA": "data"}
    with open("server.log", "w") as log:
        server = subprocess.Popen([os.environ["PROGRAM"]], env=os.environ | settings, stdout=log, stderr=log)
    try:
        client = Client(int(os.environ["PORT"]))
        check_list(client)
        check_giving(client)
    finally:
        server.terminate()
        server.wait()
