#!/usr/bin/env python3
"""Has 200 players fire at each of a season's 30 rounds on the built server, and checks its table.
This takes over an hour, since a round can't close early. After `stet build`, run it as:

    PORT=8093 URL=http://127.0.0.1:8093 PROGRAM=$PWD/tmp/main slow/season.py
"""
import os
import random
import re
import sys
import tempfile
import time

sys.path.insert(0, os.path.join(os.path.dirname(__file__), "..", "test"))
from largest import PASSWORD, SOLUTION, Client, fill_season, part, publish, serving, wait_for

POINTS = [10, 8, 6, 5, 4, 3, 2]


def signed_in(login):
    client = Client()
    client.call("account/sign_in", email=f"{login}@example.com", password=PASSWORD)
    return client


def invited(admin, name, log_path):
    def codes():
        with open(log_path) as log:
            return re.findall(r"/reset#([\w.-]+)", log.read())

    earlier = len(codes())
    admin.call("people/invite", name=name, email=f"{name}@example.com", role="member")
    Client().call("reset/set_password", code=wait_for(lambda: codes()[earlier:])[0], password=PASSWORD)
    return signed_in(name)


def fire(player, puzzle, draw):
    """Returns the shots and parts that the player took, or None if they didn't solve it."""
    shots, spares = draw.choice([1] + [2] * 9 + [3] * 30), draw.randrange(9)
    for column in range(shots - 1):
        player.call("shots/fire", id=puzzle, layout=[part("D", column, 11)])
    if shots == 3 and spares < 2:
        return None
    layout = SOLUTION + [part("D", column, 11) for column in range(spares)]
    player.call("shots/fire", id=puzzle, layout=layout)
    return shots, len(layout)


def expected_table(scores):
    """`scores` has each player's result in each round, and their best 10 rounds count."""
    tallies = {}
    for name, own in scores.items():
        ahead = [
            sum(1 for other in scores.values() if other[i] and other[i] < score)
            for i, score in enumerate(own)
            if score
        ]
        earned = sorted((POINTS[n] if n < 7 else 1 for n in ahead), reverse=True)
        tallies[name] = (sum(earned[:10]), ahead.count(0))
    return sorted(
        (1 + sum(other > tally for other in tallies.values()), name, *tally)
        for name, tally in tallies.items()
    )


with tempfile.TemporaryDirectory() as folder:
    with serving(folder) as log_path:
        admin, draw = signed_in("ann"), random.Random(1)
        season, rounds = fill_season(admin, publish(admin))
        deadline = time.time() + 3600
        scores = {}
        for name in [f"p{i}" for i in range(200)]:
            player = invited(admin, name, log_path)
            scores[name] = [fire(player, puzzle, draw) for puzzle in rounds]
        assert admin.call("standings/current")["rows"] == []

    print("Every round has been played. Waiting for their deadlines.", flush=True)
    time.sleep(deadline - time.time())
    with serving(folder):
        admin = signed_in("ann")
        wait_for(lambda: all(it["is_closed"] for it in admin.call("standings/current")["rounds"]))
        admin.call("seasons/finish", id=season)
        began = time.monotonic()
        rows = admin.call("standings/one", id=season)["rows"]
        print(f"The table took {time.monotonic() - began:.3f} s")
        assert [(it["place"], it["player"], it["total"], it["firsts"]) for it in rows] == expected_table(scores)
        assert all(len(it["cells"]) == 30 and it["is_champion"] == (it["place"] == 1) for it in rows)
