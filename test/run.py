#!/usr/bin/env python3
"""Tries the built server over real sockets: a full cellar, a year-long batch, a kill, the
longest plans, the most homes and a shutdown.

DAYS sets how long each of the 200 tanks has been reporting.
"""
import math
import os
import socket
import sys
import time

sys.dont_write_bytecode = True
from cellar import ADDRESS, Brewer, datagram, start_server

DAYS = int(os.environ.get("DAYS", "1"))
DAY = 86_400
NOW = int(time.time())


def report(sensor, days):
    """Sends a reading for every five minutes of a fermentation, each until it's acknowledged."""
    started = NOW - days * DAY
    times = range(started, NOW, 300)
    with socket.socket(type=socket.SOCK_DGRAM) as radio:
        radio.connect(ADDRESS)
        radio.settimeout(2)
        for first in range(0, len(times), 100):
            waiting = set(times[first : first + 100])
            deadline = time.monotonic() + 30
            while waiting:
                assert time.monotonic() < deadline, "readings weren't acknowledged"
                for taken in waiting:
                    gravity = 1.011 + 0.04 * math.exp(-(((taken - started) / (2 * DAY)) ** 2))
                    radio.send(datagram(sensor, taken, gravity, 19))
                collect_acknowledgments(radio, waiting)


def collect_acknowledgments(radio, waiting):
    while waiting:
        try:
            words = radio.recv(100).split()
        except TimeoutError:
            return
        if words[0] == b"OK":
            waiting.discard(int(words[1]))


def fill_cellar(brewer):
    brewer.send("RECIPE pale 1.011 16")
    for tank in range(200):
        days = 365 if tank == 0 else DAYS
        brewer.send(f"START fv{tank} pale 1.051", at=NOW - days * DAY)
        brewer.send(f"PLACE s{tank} fv{tank}", at=NOW - days * DAY)
        report(f"s{tank}", days)

    assert "stage=unconfirmed" in brewer.ask("STATUS fv0")[0]

    # The longest log, and the most moves, that are allowed.
    for step in range(999):
        at = NOW - 300 * DAY + step * DAY // 4
        brewer.send("PLACE s0 fv0", at)
        brewer.send("ADD fv0 oak" if step % 2 else "SAMPLE fv0 1.011", at)
    brewer.send("SAMPLE fv0 1.011")


def fill_plans(brewer):
    """Makes as many recipes as are allowed, each with the longest plan."""
    names = [f"r{n:063}" for n in range(9_999)]
    steps = f" {'x' * 64} 1.0145" * 8
    for first in range(0, len(names), 100):
        batch = names[first : first + 100]
        brewer.stream.writelines(f"RECIPE {name} 1.011 16\nPLAN {name}{steps}\n" for name in batch)
        brewer.stream.flush()
        assert all(brewer.stream.readline() == "OK\n" for _ in batch * 2)

    recipes = brewer.ask("RECIPES")
    assert len(recipes) == 10_000 and recipes[-1].count(":1.0145") == 8


def fill_homes(brewer):
    """Gives a home to as many sensors as are allowed, and starts batches in two of those tanks."""
    began = time.monotonic()
    for n in range(1_000):
        brewer.send(f"HOME s{n} fv{n}")
    print(f"1000 HOMEs in {time.monotonic() - began:.2f} s")
    assert brewer.exchange("HOME more new").startswith("ERR full ")

    # A HOME that's refused leaves the tank its sensor.
    assert brewer.exchange("HOME more fv0").startswith("ERR full ")
    assert brewer.ask("SENSOR s0")[0].endswith(" home=fv0")

    # That sensor has had all of its placements.
    assert brewer.send("START fv0 pale 1.051") == "OK 201\n"
    brewer.send("CLOSE fv0")
    assert brewer.send("START fv999 pale 1.051") == "OK 202 sensor=s999\n"


def main():
    server = start_server()
    try:
        brewer = Brewer()
        fill_cellar(brewer)
        brewer.send("LIFT s2", at=NOW)
        tanks, curve = brewer.ask("TANKS"), brewer.ask("CURVE fv0")
        assert len(tanks) == 200 and "stage=done" in tanks[0], tanks[0]

        server.kill()
        server.wait()
        server = start_server()
        brewer = Brewer()
        assert brewer.ask("TANKS") == tanks and brewer.ask("CURVE fv0") == curve
        assert brewer.send("PLACE s2 fv2", at=NOW - 3600).startswith("OK until ")
        brewer.send("CLOSE fv0")
        assert "stage=done" in brewer.ask("BATCHES pale")[0]
        assert "compared=1" in brewer.ask("STATUS fv1")[0]

        brewer.send("PLAN pale" + " oak 1.02" * 8)
        for _ in range(7):
            brewer.send("SKIP fv1 oak")
        line = brewer.ask("TANKS")[0]
        assert " next=oak " in line and " finish=1.0200 " in line, line
        fill_plans(brewer)
        fill_homes(brewer)

        server.terminate()
        assert server.wait(30) == 0
    finally:
        server.kill()


main()
