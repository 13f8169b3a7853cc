#!/usr/bin/env python3
"""Prints screens in Chromium while small answers get through, and large ones only trickle.

Nothing breaks on such a signal, so a scene can't simulate it. This takes seven minutes.
Run `stet build` first, and then this with no arguments.
"""
import datetime
import re
import socket
import socketserver
import threading
import time

from scratch_server import PORT, run
from built_server import call, cookies
from chromium import Chromium, Tab, wait_until

SMALL_ANSWER = 2_000
BEHIND = "This screen is behind"


class Signal(socketserver.ThreadingTCPServer):
    daemon_threads = True
    is_slow = False
    large_answers = 0

    def __init__(self):
        super().__init__(("127.0.0.1", 0), Connection)
        threading.Thread(target=self.serve_forever, daemon=True).start()

    def site(self):
        return f"http://127.0.0.1:{self.server_address[1]}"


class Connection(socketserver.BaseRequestHandler):
    def handle(self):
        with socket.create_connection(("127.0.0.1", PORT)) as server:
            threading.Thread(target=self.pass_on, args=(server, self.request, True), daemon=True).start()
            self.pass_on(self.request, server, False)

    def pass_on(self, source, sink, is_answer):
        try:
            while data := source.recv(1 << 20):
                if is_answer and self.server.is_slow and len(data) > SMALL_ANSWER:
                    self.server.large_answers += 1
                    data = self.trickle(data, sink)
                sink.sendall(data)
            sink.shutdown(socket.SHUT_WR)
        except OSError:
            pass  # The other end has gone.

    def trickle(self, data, sink):
        """Sends the headers and then ten bytes a second, until the signal is better. Returns the rest."""
        size = 1_000
        while self.server.is_slow and data:
            sink.sendall(data[:size])
            data, size = data[size:], 10
            time.sleep(1)
        return data


def age_of(paper):
    """In seconds. The paper gives no seconds, so this may be up to a minute too many."""
    when = re.search(r"Last up to date on (.*?M)\.", paper.replace("\u202f", " "))[1]
    return time.time() - datetime.datetime.strptime(f"{when} +0000", "%b %d, %Y, %I:%M %p %z").timestamp()


def is_current(tab):
    paper = tab.paper()
    return paper.startswith("Last up to date") and age_of(paper) < 120 and BEHIND not in tab.screen()


def check_behind(tab, since):
    paper = tab.paper()
    assert paper.startswith("Out of date") and BEHIND in tab.screen(), paper[:200]
    assert -60 < age_of(paper) - (time.time() - since) < 120, paper[:200]


def move(giver, taker, day):
    call("moves/record", move={"from": giver, "to": taker, "frames": 1, "day": f"2024-02-{day}"})


def play(chromium, signal, visitors_signal):
    # H1 is suspect. Once it gives to H2, all the hives that H2 gave to are held.
    call("hives/add", first_tag="H1", count=500, yard="Home yard")
    ids = [hive["id"] for hive in call("hives/list")]
    for taker in ids[2:400]:
        move(ids[1], taker, 11)
    trace = call("suspicions/mark", hive_id=ids[0], day="2024-02-09", reason="Ropy brood")
    plan = {"name": "Flatbed", "destination": "Pears", "day": "2024-03-01", "room": 500}
    truck, waiting = call("trucks/add", plan=plan), call("trucks/add", plan=plan)
    call("loading/load", id=truck, yard="Home yard", hive_ids=ids[1:300])
    call("loading/depart", seen={"truck_id": truck, "destination": "Pears", "hive_ids": sorted(ids[1:300])})

    news = {
        "/": "Hives held\n400",
        f"/traces/{trace}": "400 hives reached",
        f"/trucks/{truck}": "H2 has been held",
        f"/trucks/{waiting}": "H400\nHeld",
    }
    tabs = {path: Tab(chromium, signal.site() + path, cookies) for path in news}
    by_link = Tab(chromium, visitors_signal.site() + "/trucks", cookies)
    time.sleep(10)

    # Two people ask for the hold list, by a link and by its address, and hear only that slow reply.
    signal.is_slow = visitors_signal.is_slow = True
    asked_at = time.time()
    visitors = [by_link, Tab(chromium, visitors_signal.site(), cookies)]
    for tab in visitors:
        tab.block("*/_calls/live*", "*/_calls/papers/*")
    by_link.run("document.querySelector('nav a').click()")

    # A screen that has missed nothing stays up to date, and doesn't fetch its results again.
    move(ids[498], ids[499], 12)
    time.sleep(130)
    assert all(map(is_current, tabs.values())) and signal.large_answers == 0

    # Results that have only just come aren't taken for new.
    visitors_signal.is_slow = False
    for tab in visitors:
        wait_until(30, lambda: BEHIND in tab.screen())
        check_behind(tab, asked_at)

    move(ids[0], ids[1], 10)
    saved_at = time.time()
    time.sleep(240)
    for path, tab in tabs.items():
        assert news[path] not in tab.paper(), f"{path} wasn't held up."
        check_behind(tab, saved_at)

    signal.is_slow = False
    wait_until(60, lambda: all(news[path] in tab.paper() and is_current(tab) for path, tab in tabs.items()))


def play_in_chromium():
    with Chromium() as chromium, Signal() as signal, Signal() as visitors_signal:
        play(chromium, signal, visitors_signal)


if __name__ == "__main__":
    run(play_in_chromium)
