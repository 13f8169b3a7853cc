#!/usr/bin/env python3
"""Passes a frame down a line of 3,000 hives in one day, and reads every screen that shows it."""
import concurrent.futures
import datetime

from built_server import call, run, timed_call

LENGTH, BATCH, DAY = 3_000, 500, "2024-02-10"


def numbers(moves):
    return [(int(move["from"]["tag"][1:]), int(move["to"]["tag"][1:])) for move in moves]


def line_to(last):
    return [(number, number + 1) for number in range(1, last)]


def record_line():
    for first in range(1, LENGTH, BATCH):
        call("hives/add", first_tag=f"L{first}", count=BATCH, yard="Home yard")
    ids = [hive["id"] for hive in call("hives/list")]
    moves = [{"from": giver, "to": taker, "frames": 1, "day": DAY} for giver, taker in zip(ids, ids[1:])]
    with concurrent.futures.ThreadPoolExecutor(8) as crew:
        list(crew.map(lambda move: call("moves/record", move=move), moves))
    return ids


def correct_latest(taker_id, day, named):
    events = [entry["event"] for entry in call("history/of_hive", id=taker_id)]
    move_id = max(event["got"]["id"] for event in events if "got" in event)
    return timed_call("moves/correct", id=move_id, named=named, correction={"frames": 1, "day": day})


def play():
    ids = record_line()
    suspicion_id = call("suspicions/mark", hive_id=ids[0], day=DAY, reason="Ropy brood")
    rows = timed_call("holds/list")
    assert [row["hive"]["id"] for row in rows] == ids
    for number, row in enumerate(rows, 1):
        whole = line_to(number)
        shown = whole if len(whole) <= 10 else whole[:2] + whole[-2:]
        assert row["chain"]["suspicion"]["hive"]["tag"] == "L1"
        assert (numbers(row["chain"]["moves"]), row["left_out"]) == (shown, len(whole) - len(shown))
    assert rows[-1]["left_out"] == 2_995

    [chain] = timed_call("holds/of_hive", id=ids[-1])["chains"]
    assert numbers(chain["moves"]) == line_to(LENGTH)
    assert len(timed_call("traces/one", id=suspicion_id)["hives"]) == LENGTH

    seen = timed_call("moves/forecast", id=chain["moves"][0]["id"])
    assert [hive["id"] for hive in seen["released"]] == ids[1:]
    timed_call("moves/strike", seen=seen, reason="Never happened")
    assert [row["hive"]["id"] for row in call("holds/list")] == ids[:1]

    # The first move is put back. Dating it a day early releases the line, once every hive is named.
    call("moves/record", move={"from": ids[0], "to": ids[1], "frames": 1, "day": DAY})
    released = correct_latest(ids[1], "2024-02-09", named=ids[1:-1])["would_release"]
    assert [hive["id"] for hive in released] == ids[1:]
    assert correct_latest(ids[1], "2024-02-09", named=ids[1:]) == {"saved": False}
    assert [row["hive"]["id"] for row in call("holds/list")] == ids[:1]
    assert correct_latest(ids[1], DAY, named=[]) == {"saved": True}

    # The whole line is inspected and cleared together.
    timed_call("inspections/record_round", hive_ids=ids, round={"day": "2024-03-02"})
    seen = [row["grounds"] for row in timed_call("ready/list", yard="Home yard")["hives"]]
    timed_call("ready/clear", seen=seen, today=str(datetime.date.today()), reason="Three weeks clean")
    assert [row["hive"]["id"] for row in call("holds/list")] == ids[:1]


run(play)
