#!/usr/bin/env python3
"""Opens a record that was saved when tags and yards were kept as they were typed.

It has the suspect "A  1" in "Home  yard", its twin "A 1" in "Home yard", and "B1", with a zero-width
space, in "Far field", with a no-break one. An empty truck is bound for "Pear  block".
"""
import pathlib
import tarfile
import urllib.error

from built_server import call, run

B1, FAR_FIELD = "B\u200b1", "Far\u00a0field"


def yards_by_tag():
    return {hive["tag"]: hive["yard"] for hive in call("hives/list")}


def held_tags():
    return [row["hive"]["tag"] for row in call("holds/list")]


def id_of(tag):
    return next(hive["id"] for hive in call("hives/list") if hive["tag"] == tag)


def edit(old_tag, **changes):
    was = call("hives/one", id=id_of(old_tag))["details"]
    call("hives/update", id=id_of(old_tag), change={"was": was, "now": was | changes})


def is_taken(change):
    try:
        change()
    except urllib.error.HTTPError as refusal:
        return "There's already a hive tagged" in refusal.read().decode()
    return False


def play():
    assert yards_by_tag() == {"A  1": "Home  yard", "A 1": "Home yard", B1: FAR_FIELD}
    assert held_tags() == ["A  1"]

    # An old tag is taken in every spelling, and an old yard isn't split again.
    assert is_taken(lambda: call("hives/add", first_tag="b1", count=1, yard="Home yard"))
    assert is_taken(lambda: edit("A  1", tag="a 1"))
    call("hives/add", first_tag="C1", count=1, yard="far field")
    call("hives/add", first_tag="C2", count=1, yard="home  yard")
    assert (yards_by_tag()["C1"], yards_by_tag()["C2"]) == (FAR_FIELD, "Home yard")

    # Either twin can be edited without being renamed, and stays itself.
    for tag in ["A 1", "A  1"]:
        edit(tag, is_retired=True)
    assert held_tags() == ["A  1"] and yards_by_tag()["A  1"] == "Home yard"
    edit("A  1", tag="A 2")
    assert held_tags() == ["A 2"]

    [truck] = call("trucks/list")
    call("loading/load", id=truck["id"], yard=FAR_FIELD, hive_ids=[id_of(B1)])
    call("loading/depart", seen={"truck_id": truck["id"], "destination": "Pear  block", "hive_ids": [id_of(B1)]})
    assert yards_by_tag()[B1] == "Pear block"
    edit(B1)
    assert sorted(yards_by_tag()) == ["A 1", "A 2", "B1", "C1", "C2"]


with tarfile.open(pathlib.Path(__file__).parent / "records/twins.tar.gz") as record:
    record.extractall("data")
run(play)
