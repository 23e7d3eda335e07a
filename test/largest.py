#!/usr/bin/env python3
"""Runs the most that one player can ask of the built server: every one of their shots is the worst
known tangle, on the largest bench. It also sends benches that the page would never make."""
import concurrent.futures
import contextlib
import http.cookiejar
import itertools
import json
import os
import re
import subprocess
import tempfile
import time
import urllib.error
import urllib.request

URL = os.environ["URL"].rstrip("/")
PASSWORD = "a-long-test-password"
LONGEST_NAME = "\U0001f4a1" * 100
TANGLE = r"""
. . / \ . .
. / Z N \ .
. \ N \ / .
/ . \ N < .
\ . N / . T
"""
MARKS = {
    "/": ("mirror", "rising"),
    "\\": ("mirror", "falling"),
    "Z": ("splitter", "rising"),
    "N": ("splitter", "falling"),
    "D": ("delay", "rising"),
}


def cell(column, row):
    return {"column": column, "row": row}


def part(mark, column, row):
    kind, slant = MARKS[mark]
    return {"cell": cell(column, row), "kind": kind, "slant": slant}


BENCH = {
    "width": 12, "height": 12, "laser": cell(4, 3), "aim": "west", "target": cell(0, 8),
    "obstacles": [], "stock": {"mirrors": 12, "splitters": 5, "delays": 8},
    "delay_ticks": 6, "goal": 2,
}
SOLUTION = [part("Z", 3, 3), part("/", 0, 3), part("/", 3, 8)]


def wait_for(look):
    for _ in range(300):
        try:
            if found := look():
                return found
        except OSError:
            pass
        time.sleep(0.1)
    raise TimeoutError("the server didn't answer")


class Client:
    def __init__(self):
        cookies = urllib.request.HTTPCookieProcessor(http.cookiejar.CookieJar())
        self.opener = urllib.request.build_opener(cookies, urllib.request.ProxyHandler({}))

    def call(self, route, status=200, **arguments):
        headers = {"content-type": "application/json", "origin": URL}
        request = urllib.request.Request(f"{URL}/_calls/{route}", json.dumps(arguments).encode(), headers)
        try:
            reply = self.opener.open(request, timeout=30)
        except urllib.error.HTTPError as refusal:
            reply = refusal
        body = reply.read()
        assert reply.status == status, (route, reply.status, body)
        return json.loads(body or "null")

    def document(self, path, status=200):
        request = urllib.request.Request(URL + path, headers={"accept": "text/html"})
        try:
            reply = self.opener.open(request, timeout=30)
        except urllib.error.HTTPError as refusal:
            reply = refusal
        assert reply.status == status, (path, reply.status)
        return reply.read().decode()


def publish(setter, title="Largest"):
    draft = setter.call("drafts/create", title=title)
    seen = setter.call("drafts/one", id=draft)

    def design(**changes):
        return {**seen["design"], "setup": {"bench": {**BENCH, **changes}, "layout": SOLUTION}}

    for invalid in [
        design(width=13),
        design(goal=1),
        design(target=BENCH["laser"]),
        design(obstacles=[cell(0, 0)] * 2),
        design(obstacles=[SOLUTION[0]["cell"]]),
        design(stock={**BENCH["stock"], "splitters": 6}),
        design(stock={**BENCH["stock"], "mirrors": 1}),
    ]:
        setter.call("drafts/save", status=400, id=draft, seen=seen, version={"design": invalid, "stamp": 1})
    setter.call("drafts/save", id=draft, seen=seen, version={"design": design(), "stamp": 1})
    return setter.call("puzzles/publish", draft_id=draft, seen=design(), open_for="hour")


def fire_every_shot(player, puzzle):
    tangle = [
        part(mark, column, row)
        for row, line in enumerate(TANGLE.strip().splitlines())
        for column, mark in enumerate(line.split())
        if mark in MARKS
    ]

    # Delay blocks that no light touches make each layout a new one.
    spares = itertools.combinations([part("D", column, 11) for column in range(12)], 3)
    began = time.monotonic()
    for _ in range(200):
        player.call("shots/fire", id=puzzle, layout=tangle + list(next(spares)))
    print(f"200 shots took {time.monotonic() - began:.1f} s")
    refusal = player.call("shots/fire", status=403, id=puzzle, layout=SOLUTION)
    assert refusal["message"] == "You've fired all 200 of your shots at this puzzle."
    assert len(player.call("shots/mine", id=puzzle)) == 200


def open_every_screen(player, puzzle):
    """The server draws a visit's first screen, but mustn't follow any layout of the visitor's for it."""
    draft = player.call("drafts/create", title="Unfinished")
    assert "Largest</a>" in player.document("/")
    for path, verdict in [
        (f"/puzzles/{puzzle}", "Caught in a loop"),
        (f"/workshop/{draft}", "Too few pieces"),
        ("/workshop", "Not solved yet"),
    ]:
        began = time.monotonic()
        is_drawn = verdict in player.document(path)
        assert not is_drawn, f"the server drew {path}, in {time.monotonic() - began:.2f} s"


def fullest_design():
    """The longest title and note, every part, and an obstacle on each square that the light can spare."""
    spares = [part(mark, i % 12, i // 12) for i, mark in enumerate("/" * 10 + "Z" * 4 + "D" * 8)]
    taken = [it["cell"] for it in spares] + [BENCH["laser"]]
    obstacles = [
        cell(column, row)
        for column, row in itertools.product(range(12), repeat=2)
        if cell(column, row) not in taken and not (column <= 3 and 3 <= row <= 8)
    ]
    setup = {"bench": {**BENCH, "obstacles": obstacles}, "layout": SOLUTION + spares}
    return {"title": "\U0001f4a1" * 60, "note": "\U0001f4a1" * 300, "setup": setup}


def fill_workshop(setter, player):
    """The player, who has one draft, waits for the fullest puzzle to close, and then copies it until refused."""
    design, draft = fullest_design(), setter.call("drafts/create", title="Fullest")
    seen = setter.call("drafts/one", id=draft)
    setter.call("drafts/save", id=draft, seen=seen, version={"design": design, "stamp": 2**52 - 1})
    puzzle = setter.call("puzzles/publish", draft_id=draft, seen=design, open_for="hour")
    refusal = player.call("drafts/copy_puzzle", status=403, id=puzzle)
    assert refusal["message"] == "This puzzle can be copied once it has closed."

    setter.call("closing/close_early", id=puzzle)
    began = time.monotonic()
    with concurrent.futures.ThreadPoolExecutor(4) as pool:
        list(pool.map(lambda _: player.call("drafts/copy_puzzle", id=puzzle), range(49)))
    print(f"49 copies took {time.monotonic() - began:.1f} s")
    refusal = player.call("drafts/copy_puzzle", status=400, id=puzzle)
    assert refusal["message"] == "You have 50 drafts. Publish or delete one first."
    assert [it["design"] for it in player.call("drafts/list")][:-1] == [design] * 49


def fill_season(admin, first_round):
    """Starts a season with the longest title, gives it all 30 rounds, and returns its id and theirs."""
    title = "\U0001f3c6" * 60
    admin.call("seasons/start", status=400, title=title + "!", best=30)
    season = admin.call("seasons/start", title=title, best=10)
    rounds = [first_round] + [publish(admin, title="Later") for _ in range(30)]
    for puzzle in rounds[:30]:
        admin.call("seasons/add_round", season_id=season, id=puzzle)
    admin.call("seasons/add_round", status=400, season_id=season, id=rounds[30])
    assert [it["id"] for it in admin.call("standings/current")["rounds"]] == rounds[:30]
    assert f"Round 1 of {title}" in admin.document("/")
    return season, rounds[:30]


def take_down(admin, player, puzzle):
    """Scenes don't draw on the server, so this looks for the title in what it draws."""
    player.call("takedown/take_down", status=403, id=puzzle)
    admin.call("takedown/take_down", id=puzzle)
    for person in [admin, player]:
        assert "Largest" not in person.document("/") + json.dumps(person.call("standings/current"))
        assert "Largest" not in person.document(f"/puzzles/{puzzle}", status=404)
        refusal = person.call("shots/mine", status=404, id=puzzle)
        assert refusal["message"] == "This puzzle has been taken down."


def play(log_path):
    def mailed_code():
        with open(log_path) as log:
            return re.search(r"/reset#([\w.-]+)", log.read())

    setter, player = Client(), Client()
    setter.call("account/sign_in", email="ann@example.com", password=PASSWORD)
    setter.call("people/invite", name=LONGEST_NAME, email="bo@example.com", role="member")
    setter.call("people/invite", status=400, name=LONGEST_NAME, email="cy@example.com", role="member")
    player.call("reset/set_password", code=wait_for(mailed_code)[1], password=PASSWORD)
    player.call("account/sign_in", email="bo@example.com", password=PASSWORD)
    puzzle = publish(setter)
    fire_every_shot(player, puzzle)
    open_every_screen(player, puzzle)
    fill_workshop(setter, player)
    fill_season(setter, puzzle)
    take_down(setter, player, puzzle)


@contextlib.contextmanager
def serving(folder):
    """Runs the built server in the folder, and gives the path of its log."""
    settings = {"ADMIN_EMAIL": "ann@example.com", "ADMIN_PASSWORD": PASSWORD, "SMTP": "log"}
    with open(f"{folder}/log", "w") as log:
        server = subprocess.Popen(
            [os.environ["PROGRAM"]], cwd=folder, env={**os.environ, **settings}, stdout=log, stderr=log
        )
        try:
            wait_for(lambda: Client().opener.open(f"{URL}/healthz", timeout=5))
            yield log.name
        finally:
            server.terminate()
            server.wait()


if __name__ == "__main__":
    with tempfile.TemporaryDirectory() as folder, serving(folder) as log_path:
        play(log_path)
