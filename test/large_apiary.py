#!/usr/bin/env python3
"""Puts a large apiary's seasons through the built server, and checks the holds against a replay."""
import collections
import concurrent.futures
import datetime
import random

from built_server import call, run, timed_call

YARDS, HIVES_PER_YARD, MOVES, DAYS, SUSPECTS = "ABCDEF", 500, 12_000, 200, 20
TRUCK_ROOM, OUTBREAK_SUSPECTS, LAST_YEAR = 1_000, 150, -365


def date_of(day):
    return str(datetime.date(2024, 2, 1) + datetime.timedelta(days=day))


def record_season(hive_ids, draw, first_day, count):
    moves = []
    for _ in range(count):
        giver, taker = draw.sample(hive_ids, 2)
        day = date_of(first_day + draw.randrange(DAYS))
        moves.append({"from": giver, "to": taker, "frames": 2, "day": day})
    with concurrent.futures.ThreadPoolExecutor(8) as crew:
        list(crew.map(lambda move: call("moves/record", move=move), moves))
    return moves


def held_by_replay(moves, suspects, first_day):
    held = set(suspects)
    for date in sorted({move["day"] for move in moves if move["day"] >= date_of(first_day)}):
        that_day = [move for move in moves if move["day"] == date]
        while reached := {move["to"] for move in that_day if move["from"] in held} - held:
            held |= reached
    return held


def check_chain(row):
    suspicion = row["chain"]["suspicion"]
    hive, day = suspicion["hive"], suspicion["since"]
    for place, move in enumerate(row["chain"]["moves"]):
        if place == 2 and row["left_out"]:
            hive = move["from"]
        assert move["from"] == hive and move["day"] >= day, row
        hive, day = move["to"], move["day"]
    assert hive == row["hive"], row


def check_hold_list(moves, suspects, first_day):
    rows = timed_call("holds/list")
    print(f"{len(rows)} hives are held")
    assert {row["hive"]["id"] for row in rows} == held_by_replay(moves, suspects, first_day)
    for row in rows:
        check_chain(row)
    return rows


def mark(hive_id, day):
    return call("suspicions/mark", hive_id=hive_id, day=date_of(day), reason="Ropy brood")


def clear_most_held(rows):
    hive_id = max(rows, key=lambda row: row["other_chains"])["hive"]["id"]
    seen = timed_call("holds/of_hive", id=hive_id)["grounds"]
    timed_call("holds/clear", seen=seen, today=str(datetime.date.today()), reason="Tested clean")
    assert call("holds/list") == [row for row in rows if row["hive"]["id"] != hive_id]


def destroy_and_restore(hive_id):
    rows = call("holds/list")
    timed_call("destructions/record", hive_id=hive_id, day=date_of(DAYS), reason="Burned")
    assert call("holds/list") == [row for row in rows if row["hive"]["id"] != hive_id]
    events = [entry["event"] for entry in timed_call("history/of_hive", id=hive_id)]
    [destruction] = [event["destroyed"] for event in events if "destroyed" in event]
    timed_call("destructions/strike", id=destruction["id"], reason="Wrong hive")
    assert call("holds/list") == rows


def work_off_largest_yard():
    rows = call("holds/list")
    [(yard, _)] = collections.Counter(row["yard"] for row in rows).most_common(1)
    in_yard = [row for row in rows if row["yard"] == yard]
    hive_ids = [row["hive"]["id"] for row in in_yard]
    timed_call("inspections/record_round", hive_ids=hive_ids, round={"day": date_of(DAYS + 21)})

    seen = [row["grounds"] for row in timed_call("ready/list", yard=yard)["hives"]]
    chain_counts = {row["hive"]["id"]: row["other_chains"] + 1 for row in in_yard if row["chain"]["moves"]}
    assert {grounds["hive_id"]: len(grounds["keys"]) for grounds in seen} == chain_counts
    print(f"{len(seen)} hives are ready, with {sum(chain_counts.values())} chains")
    timed_call("ready/clear", seen=seen, today=str(datetime.date.today()), reason="é" * 200)
    assert timed_call("holds/list") == [row for row in rows if row["hive"]["id"] not in chain_counts]
    timed_call("history/of_hive", id=seen[0]["hive_id"])


def send_free_hives(hives, held, destination):
    plan = {"name": "Semi", "destination": destination, "day": date_of(DAYS), "room": TRUCK_ROOM}
    truck = call("trucks/add", plan=plan)
    cargo = [hive for hive in hives if hive["id"] not in held][:TRUCK_ROOM]
    for yard in sorted({hive["yard"] for hive in cargo}):
        ids = [hive["id"] for hive in cargo if hive["yard"] == yard]
        timed_call("loading/load", id=truck, yard=yard, hive_ids=ids)
    assert sum(hive["status"] == "loaded" for hive in timed_call("hives/list")) == len(cargo)
    timed_call("papers/fingerprint", paper={"truck": truck})

    ids = sorted(hive["id"] for hive in cargo)
    timed_call("loading/depart", seen={"truck_id": truck, "destination": destination, "hive_ids": ids})
    assert sorted(hive["id"] for hive in call("hives/list") if hive["yard"] == destination) == ids
    return len(cargo)


def record_two_seasons(draw, moves_last_year):
    for yard in YARDS:
        call("hives/add", first_tag=f"{yard}-001", count=HIVES_PER_YARD, yard=yard)
    hives = call("hives/list")
    hive_ids = [hive["id"] for hive in hives]
    this_year = record_season(hive_ids, draw, 0, MOVES)
    return hives, this_year + record_season(hive_ids, draw, LAST_YEAR, moves_last_year)


def play_season(hives, moves, suspects):
    first_day = 10
    for hive_id in suspects:
        mark(hive_id, first_day)

    rows = check_hold_list(moves, suspects, first_day)
    found = timed_call("moves/list", query={"search": hives[0]["tag"]})
    assert found["total"] == sum(hives[0]["id"] in (move["from"], move["to"]) for move in moves)
    assert send_free_hives(hives, {row["hive"]["id"] for row in rows}, "Clover") == TRUCK_ROOM
    clear_most_held(rows)


# The disease turns out to be a year older than she thought, so each trace is far wider. Every call
# that follows the frames still has to answer, within the server's limits on memory and time.
def play_outbreak(moves, suspects):
    suspicion_ids = [mark(hive_id, LAST_YEAR) for hive_id in suspects]
    hives = timed_call("hives/list")
    held = held_by_replay(moves, suspects, LAST_YEAR)
    assert {hive["id"] for hive in hives if hive["status"] == "held"} == held
    assert timed_call("hives/one", id=suspects[0])["listed"]["status"] == "held"
    assert len(timed_call("traces/list")) == SUSPECTS + len(suspects)
    [sent] = timed_call("trucks/list")
    cargo = timed_call("trucks/one", id=sent["id"])["cargo"]
    assert len(sent["held"]) == sum(it["hive"]["id"] in held for it in cargo)
    send_free_hives(hives, held, "Heather")
    clear_most_held(check_hold_list(moves, suspects, LAST_YEAR))

    papers = ["hold_list", {"trace": suspicion_ids[0]}, {"truck": sent["id"]}]
    fingerprints = [timed_call("papers/fingerprint", paper=paper) for paper in papers]
    destroy_and_restore(suspects[2])
    assert [call("papers/fingerprint", paper=paper) for paper in papers] == fingerprints

    move = {"from": suspects[0], "to": suspects[1], "frames": 1, "day": date_of(DAYS)}
    assert timed_call("moves/record", move=move)
    recorded = call("moves/list", query={})["rows"][0]["move"]
    correction = {"frames": 99, "day": date_of(DAYS)}
    assert timed_call("moves/correct", id=recorded["id"], named=[], correction=correction) == {"saved": True}
    latest = timed_call("moves/list", query={})["rows"][0]["move"]
    assert latest["frames"] == 99
    timed_call("moves/strike", seen=timed_call("moves/forecast", id=latest["id"]), reason="A slip")
    reach = timed_call("traces/one", id=suspicion_ids[0])["reach"]
    assert set(reach["held_ids"]) <= held_by_replay(moves, suspects[:1], LAST_YEAR)
    timed_call("suspicions/withdraw", seen=reach, reason="Tested clean")
    work_off_largest_yard()


def play(moves_last_year):
    draw = random.Random(1)
    hives, moves = record_two_seasons(draw, moves_last_year)
    suspects = draw.sample([hive["id"] for hive in hives], OUTBREAK_SUSPECTS)
    play_season(hives, moves, suspects[:SUSPECTS])
    play_outbreak(moves, suspects)


# With a full season last year too, this takes over a minute. slow/largest_outbreak.py does that.
if __name__ == "__main__":
    run(lambda: play(moves_last_year=4_000))
