"""Fills a real server, races real threads to mark a chore, and kills and restarts it."""
import contextlib
import datetime
import json
import os
import subprocess
import sys
import tempfile
import time
import urllib.error
import urllib.request
from concurrent.futures import ThreadPoolExecutor

CHORES, TRIPS, RACERS = 200, 300, 16

site = os.environ["URL"]
browser = urllib.request.build_opener(
    urllib.request.HTTPCookieProcessor(), urllib.request.ProxyHandler({})
)


@contextlib.contextmanager
def server(data):
    settings = dict(DATA=data, ADMIN_EMAIL="ann@example.com", ADMIN_PASSWORD="a-password")
    process = subprocess.Popen([sys.argv[1]], env=os.environ | settings)
    try:
        for _ in range(300):
            with contextlib.suppress(OSError):
                browser.open(f"{site}/healthz", timeout=5)
                break
            time.sleep(0.1)
        yield
    finally:
        process.kill()
        process.wait()


def call(name, **arguments):
    headers = {"content-type": "application/json", "origin": site}
    request = urllib.request.Request(f"{site}/_calls/{name}", json.dumps(arguments).encode(), headers)
    return json.loads(browser.open(request, timeout=30).read() or "null")


def wins(turn):
    try:
        call("marks/add", seen=turn)
        return True
    except urllib.error.HTTPError as refusal:
        assert b"already marked" in refusal.read()
        return False


def fill_house():
    call("account/sign_in", email="ann@example.com", password="a-password")
    call("house/set_up", my_name="Ann", house=dict(name="Manor", zone="UTC", sharing="spread_out"))
    today = datetime.date.fromisoformat(call("house/me")["today"])
    for number in range(CHORES):
        due = today - datetime.timedelta(number % 10)
        chore = dict(title=f"Room {number}", points=3, every_days=7, due=str(due))
        call("chores/add", chore=chore)

        # These have the furthest to skip, so none of them is due.
        missed = due - datetime.timedelta(1)
        days = dict(weekdays=[f"{missed:%A}".lower()], every_weeks=4, if_missed="skipped")
        call("chores/add", chore=chore | dict(title=f"Bin {number}", due=str(missed), set_days=days))
    for number in range(TRIPS):
        day = str(today + datetime.timedelta(2 + 2 * number))
        call("away/add", trip=dict(days=dict(first=day, last=day)))


with tempfile.TemporaryDirectory() as folder:
    with server(f"{folder}/data"):
        fill_house()
        first = call("board/today")["due"][0]["turn"]
        with ThreadPoolExecutor(RACERS) as pool:
            assert sum(pool.map(wins, [first] * RACERS)) == 1

        board = call("board/today")
        skipped = [turn for turn in board["coming"] if turn["chore_id"] in board["open_for_yesterday"]]
        assert len(skipped) == CHORES // 10
        for turn in skipped:
            call("marks/add", seen=turn, done_on="yesterday")

    with server(f"{folder}/data"):
        board = call("board/today")
        assert len(board["due"]) == CHORES - 1
        assert len(board["coming"]) == CHORES + 1
        assert [person["earned"] for person in board["everyone"]] == [3 + 3 * len(skipped)]
        assert list(board["open_for_yesterday"].values()) == [3] * (CHORES - 1)
        assert len(board["done"]) == 1
