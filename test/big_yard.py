#!/usr/bin/env python3
"""Works off a yard of 1,000 hives with one round and one clearing, each in under ten seconds."""
import concurrent.futures
import datetime
import time

from built_server import call, run, timed_call

BIG_YARD, BATCH, LIMIT_SECONDS = 1_000, 500, 10
MOVES = [("H1", "H2", 10), ("H2", "H3", 12), ("H2", "H4", 12), ("H3", "C1", 15), ("H1", "H4", 20)]


def january(day):
    return f"2024-01-{day:02}"


def prompt_call(name, **arguments):
    began = time.monotonic()
    result = timed_call(name, **arguments)
    assert time.monotonic() - began < LIMIT_SECONDS, name
    return result


def record_outbreak():
    call("hives/add", first_tag="H1", count=6, yard="Home yard")
    call("hives/add", first_tag="C1", count=1, yard="Creek")
    for first in range(1, BIG_YARD, BATCH):
        call("hives/add", first_tag=f"B{first}", count=BATCH, yard="Big yard")
    ids = {hive["tag"]: hive["id"] for hive in call("hives/list")}
    big_yard = [f"B{number}" for number in range(1, BIG_YARD + 1)]
    moves = [
        {"from": ids[giver], "to": ids[taker], "frames": 1, "day": january(day)}
        for giver, taker, day in MOVES + [("H1", tag, 10) for tag in big_yard]
    ]
    with concurrent.futures.ThreadPoolExecutor(8) as crew:
        list(crew.map(lambda move: call("moves/record", move=move), moves))
    call("suspicions/mark", hive_id=ids["H1"], day=january(9), reason="Ropy brood")
    return [ids[tag] for tag in big_yard]


def play():
    hive_ids = record_outbreak()
    assert call("ready/list", yard="Big yard")["hives"] == []
    prompt_call("inspections/record_round", hive_ids=hive_ids, round={"day": january(31), "note": "é" * 500})

    ready = prompt_call("ready/list", yard="Big yard")["hives"]
    assert [row["hive"]["id"] for row in ready] == hive_ids
    seen = [row["grounds"] for row in ready]
    prompt_call("ready/clear", seen=seen, today=str(datetime.date.today()), reason="é" * 200)
    assert [row["hive"]["tag"] for row in call("holds/list")] == ["C1", "H1", "H2", "H3", "H4"]


run(play)
