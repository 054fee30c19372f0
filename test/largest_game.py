#!/usr/bin/env python3
"""Fills a game to its limits in the built server, reads it, and reads it again after a kill."""
import http.client
import json
import os
import subprocess
import time

LEAGUE = "a-league-token-for-this-script"
ENTRIES, RULINGS = 1000, 3000
PARTS = ["scoreboard", "plays", "entries", "disputes", "rulings"]


def start():
    server = subprocess.Popen(
        [os.environ["PROGRAM"]],
        env={**os.environ, "LEAGUE_TOKEN": LEAGUE, "DATA": "data"},
        stderr=open("server.log", "a"),
    )
    for _ in range(600):
        try:
            connection.close()
            connection.connect()
            return server
        except OSError:
            time.sleep(0.05)
    server.kill()
    raise SystemExit("the server didn't start")


def call(token, path, body=None, status=None):
    headers = {"authorization": f"Bearer {token}", "content-type": "application/json"}
    connection.request("POST" if body else "GET", path, body and json.dumps(body), headers)
    reply = connection.getresponse()
    text = reply.read()
    assert reply.status == (status or (201 if body else 200)), (path, reply.status, text)
    return json.loads(text)


def basket(period, clock, player, points):
    action = {"type": "basket", "player": player, "points": points}
    return {"period": period, "clock": clock, "team": "home", "action": action}


def foul(period, clock, player):
    action = {"type": "foul", "player": player}
    return {"period": period, "clock": clock, "team": "home", "action": action}


def lineup_change(period, clock, leaving, entering):
    action = {"type": "lineup_change", "leaving": leaving, "entering": entering}
    return {"period": period, "clock": clock, "team": "home", "action": action}


def read_all(token, game):
    shown = {}
    for part in PARTS:
        began = time.monotonic()
        shown[part] = call(token, f"{game}/{part}")
        print(f"{part}: {(time.monotonic() - began) * 1000:.0f} ms")
    return shown


connection = http.client.HTTPConnection("127.0.0.1", int(os.environ["PORT"]), timeout=60)
server = start()
try:
    roles = {"lee": "scorer", "sam": "scorer", "rita": "referee", "cal": "coach"}
    lee, sam, rita, cal = (
        call(LEAGUE, "/people", {"name": name, "role": role})["token"]
        for name, role in roles.items()
    )
    numbers = [str(n) for n in range(100)] + [f"0{n}" for n in range(10)]
    team = {"name": "x" * 200, "starters": numbers[:5], "bench": numbers[5:]}
    setup = {
        "home": team,
        "away": team,
        "limits": {"player_fouls": 5, "team_fouls": 4},
        "crew": {"lead_scorer": "lee", "second_scorer": "sam", "referee": "rita"},
    }
    game = "/games/" + call(LEAGUE, "/games", setup)["id"]

    # Nothing matches or looks alike, so every search goes to the end of its list.
    began = time.monotonic()
    for clock in range(ENTRIES):
        call(lee, f"{game}/entries", foul(1, clock, "1"))
        call(sam, f"{game}/entries", foul(2, clock, "2"))
    refused = call(lee, f"{game}/entries", basket(1, 0, "1", 2), 409)
    assert refused["error"] == "too_many_entries"

    def rule(**ruling):
        return call(rita, f"{game}/rulings", ruling)

    for clock in range(RULINGS - 7):
        rule(type="add", play=basket(99, clock, "3", 1))

    # The lead's sixth foul was called in the bonus, and the play that's added over it isn't in it.
    early = [rule(type="add", play=foul(1, 3600, player))["play_id"] for player in "0123"]
    rule(type="strike", id=early[0])
    late = rule(type="add", play=foul(1, 5, "4"), over=[11, 2])
    assert late["play_id"] in late["flagged"]
    assert len(rule(type="add", play=basket(99, 100, "3", 1))["may_repeat"]) == 5
    refused = call(rita, f"{game}/rulings", {"type": "dismiss", "entry": 1}, 409)
    assert refused["error"] == "too_many_rulings"
    print(f"filled in {time.monotonic() - began:.1f} s")

    shown = read_all(cal, game)
    assert shown["scoreboard"]["home"]["points"] == RULINGS - 6
    assert len(shown["disputes"]["disputes"]) == 2 * ENTRIES - 2

    # Both limits have been reached, and a scorer can still withdraw a waiting entry.
    began = time.monotonic()
    assert call(sam, f"{game}/withdrawals", {"entry": 2 * ENTRIES})["status"] == "withdrawn"
    print(f"withdrawal: {(time.monotonic() - began) * 1000:.0f} ms")
    assert call(lee, f"{game}/withdrawals", {"entry": 11}, 409)["error"] == "play_needs_entry"
    shown = read_all(cal, game)
    assert shown["scoreboard"]["waiting_entries"] == 2 * ENTRIES - 3

    # In another game, the entries are at one stoppage, and differ only in the last player.
    crowded = "/games/" + call(LEAGUE, "/games", setup)["id"]
    off, on, wrong = numbers[:5], numbers[5:10], numbers[5:9] + numbers[10:11]
    began = time.monotonic()
    for _ in range(ENTRIES - 5):
        call(lee, f"{crowded}/entries", lineup_change(1, 300, off, on))
        call(sam, f"{crowded}/entries", lineup_change(1, 300, off, wrong))

    # A second later, their accounts agree.
    for at in range(5):
        call(lee, f"{crowded}/entries", lineup_change(1, 299, [on[at]], [off[at]]))
        call(sam, f"{crowded}/entries", lineup_change(1, 299, [on[at]], [off[at - 1]]))
    assert len(read_all(cal, crowded)["disputes"]["disputes"]) == ENTRIES - 5

    over = list(range(1, 2 * (ENTRIES - 5) + 1))
    change = lineup_change(1, 300, off, on)
    call(rita, f"{crowded}/rulings", {"type": "add", "play": change, "over": over})
    assert call(lee, f"{crowded}/entries", change, 409)["error"] == "too_many_entries"
    print(f"filled in {time.monotonic() - began:.1f} s")

    settled = read_all(cal, crowded)
    assert [len(play["entries"]) for play in settled["plays"]["plays"]] == [len(over), 10]
    assert settled["scoreboard"]["home"]["on_court"] == off

    # In a third, every pair agrees, and is held back by an account ten seconds from the lead's.
    held = "/games/" + call(LEAGUE, "/games", setup)["id"]
    began = time.monotonic()
    for clock in range(301, 310):
        call(lee, f"{held}/entries", lineup_change(1, clock, off, wrong))
    for entering in [numbers[5:9] + numbers[11:12], numbers[6:10] + numbers[11:12]]:
        call(lee, f"{held}/entries", lineup_change(1, 310, off, entering))
    for _ in range(ENTRIES - 11):
        call(lee, f"{held}/entries", lineup_change(1, 300, off, on))
        call(sam, f"{held}/entries", lineup_change(1, 305, off, on))
    print(f"filled in {time.monotonic() - began:.1f} s")
    assert call(cal, f"{held}/scoreboard")["waiting_entries"] == 2 * ENTRIES - 11

    server.kill()
    server.wait()
    server = start()
    assert read_all(cal, game) == shown
    assert read_all(cal, crowded) == settled
finally:
    server.kill()
    server.wait()
