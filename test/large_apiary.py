#!/usr/bin/env python3
"""Puts a large apiary's season through the built server, and checks the holds against a replay."""
import concurrent.futures
import datetime
import http.cookiejar
import json
import os
import random
import subprocess
import time
import urllib.error
import urllib.request

YARDS, HIVES_PER_YARD, MOVES, DAYS, SUSPECTS = "ABCDEF", 500, 12_000, 200, 20
TRUCK_ROOM = 1_000
URL = os.environ["URL"].rstrip("/")
LOGIN = {"email": "bea@example.com", "password": "a-long-password"}
browser = urllib.request.build_opener(
    urllib.request.ProxyHandler({}), urllib.request.HTTPCookieProcessor(http.cookiejar.CookieJar())
)


def call(name, **arguments):
    headers = {"content-type": "application/json", "origin": URL}
    request = urllib.request.Request(f"{URL}/_calls/{name}", json.dumps(arguments).encode(), headers)
    with browser.open(request, timeout=60) as reply:
        return json.load(reply)


def timed_call(name, **arguments):
    began = time.monotonic()
    result = call(name, **arguments)
    print(f"{name} took {time.monotonic() - began:.3f} s")
    return result


def wait_for_server():
    for _ in range(300):
        try:
            return browser.open(f"{URL}/healthz", timeout=5).close()
        except OSError:
            time.sleep(0.1)
    raise SystemExit("The server didn't start.")


def date_of(day):
    return str(datetime.date(2024, 2, 1) + datetime.timedelta(days=day))


def record_season(hive_ids, draw):
    moves = []
    for _ in range(MOVES):
        giver, taker = draw.sample(hive_ids, 2)
        moves.append({"from": giver, "to": taker, "frames": 2, "day": date_of(draw.randrange(DAYS))})
    with concurrent.futures.ThreadPoolExecutor(8) as crew:
        list(crew.map(lambda move: call("moves/record", move=move), moves))
    return moves


def held_by_replay(moves, suspects, first_day):
    held = set(suspects)
    for date in map(date_of, range(first_day, DAYS)):
        that_day = [move for move in moves if move["day"] == date]
        while reached := {move["to"] for move in that_day if move["from"] in held} - held:
            held |= reached
    return held


def check_chain(row):
    suspicion = row["chain"]["suspicion"]
    hive, day = suspicion["hive"], suspicion["since"]
    for move in row["chain"]["moves"]:
        assert move["from"] == hive and move["day"] >= day, row
        hive, day = move["to"], move["day"]
    assert hive == row["hive"], row


def clear_most_held(rows):
    hive_id = max(rows, key=lambda row: row["other_chains"])["hive"]["id"]
    seen = timed_call("holds/of_hive", id=hive_id)["grounds"]
    timed_call("holds/clear", seen=seen, today=str(datetime.date.today()), reason="Tested clean")
    assert call("holds/list") == [row for row in rows if row["hive"]["id"] != hive_id]


def send_full_truck(hives, held):
    plan = {"name": "Semi", "destination": "Clover", "day": date_of(DAYS), "room": TRUCK_ROOM}
    truck = call("trucks/add", plan=plan)
    cargo = [hive for hive in hives if hive["id"] not in held][:TRUCK_ROOM]
    for yard in YARDS:
        ids = [hive["id"] for hive in cargo if hive["yard"] == yard]
        timed_call("loading/load", id=truck, yard=yard, hive_ids=ids)
    assert sum(hive["status"] == "loaded" for hive in timed_call("hives/list")) == TRUCK_ROOM

    ids = sorted(hive["id"] for hive in cargo)
    timed_call("loading/depart", seen={"truck_id": truck, "destination": "Clover", "hive_ids": ids})
    assert sorted(hive["id"] for hive in call("hives/list") if hive["yard"] == "Clover") == ids


def play_season():
    call("account/sign_in", **LOGIN)
    for yard in YARDS:
        call("hives/add", first_tag=f"{yard}-001", count=HIVES_PER_YARD, yard=yard)
    hives, draw = call("hives/list"), random.Random(1)
    hive_ids = [hive["id"] for hive in hives]
    moves = record_season(hive_ids, draw)
    suspects, first_day = draw.sample(hive_ids, SUSPECTS), 10
    for hive_id in suspects:
        call("suspicions/mark", hive_id=hive_id, day=date_of(first_day), reason="Ropy brood")

    rows = timed_call("holds/list")
    held = {row["hive"]["id"] for row in rows}
    print(f"{len(held)} of {len(hives)} hives are held")
    assert held == held_by_replay(moves, suspects, first_day)
    for row in rows:
        check_chain(row)
    found = timed_call("moves/list", query={"search": hives[0]["tag"]})
    assert found["total"] == sum(hive_ids[0] in (move["from"], move["to"]) for move in moves)
    send_full_truck(hives, held)
    clear_most_held(rows)


settings = {"ADMIN_EMAIL": LOGIN["email"], "ADMIN_PASSWORD": LOGIN["password"]}
server = subprocess.Popen([os.environ["PROGRAM"]], env=os.environ | settings, stderr=open("log", "w"))
try:
    wait_for_server()
    play_season()
except urllib.error.HTTPError as refusal:
    raise SystemExit(f"{refusal.url} got {refusal.code}: {refusal.read().decode()}")
finally:
    server.terminate()
    server.wait()
