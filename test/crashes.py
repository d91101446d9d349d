#!/usr/bin/env python3
"""Kills the built server again and again while it's acknowledging readings and commands.

Whatever was acknowledged has to be there after each restart. A kill leaves the system's buffers
alone, so power cuts are tried in src/main.tests.
"""
import random
import socket
import sys
import time
from concurrent.futures import ThreadPoolExecutor

sys.dont_write_bytecode = True
from cellar import ADDRESS, Brewer, datagram, start_server, time_text

ROUNDS = 20
CLIENTS = 3  # of each kind
HOUR = 3600
PITCHED = int(time.time()) - 100_000 * HOUR


class Sensor:
    """Sends one reading for each hour, so that each is a line of its tank's curve."""

    def __init__(self, name, brewer):
        self.name = name
        self.sent = 0
        self.kept = set()
        brewer.send(f"START {name} pale 1.051", at=PITCHED)
        brewer.send(f"PLACE {name} {name}", at=PITCHED)

    def acknowledged(self):
        return len(self.kept)

    @staticmethod
    def temperature(taken):
        return taken // HOUR % 30

    def run(self, server):
        with socket.socket(type=socket.SOCK_DGRAM) as radio:
            radio.connect(ADDRESS)
            radio.settimeout(0.2)
            while server.poll() is None:
                try:
                    self.send_burst(radio)
                except (TimeoutError, ConnectionError):
                    pass

    def send_burst(self, radio):
        for _ in range(10):
            self.sent += 1
            taken = PITCHED + self.sent * HOUR
            radio.send(datagram(self.name, taken, 1.051, self.temperature(taken)))
        for _ in range(10):
            words = radio.recv(100).split()
            assert words[0] == b"OK", words
            self.kept.add(int(words[1]))

    def check(self, brewer):
        expected = {f"{time_text(at)} 1.0510 {self.temperature(at)}.00" for at in self.kept}
        lost = expected - set(brewer.lines_after(brewer.send(f"CURVE {self.name}")))
        assert not lost, (self.name, sorted(lost)[:5])


class Worker:
    """Brews one pair of batches after another with every kind of command, in a tank of its own."""

    # Each command, and then what's in the tank's log and whether its sensor is in it.
    STEPS = [
        ("START {0} {0} 1.051", [], False),
        ("PLACE {0} {0}", [], True),
        ("SAMPLE {0} 1.04", ["sample 1.0400"], True),
        ("ADD {0} oak", ["sample 1.0400", "addition oak"], True),
        ("VOID {0} 1", ["addition oak"], True),
        ("PLAN {0} hops 1.014", ["addition oak"], True),
        ("SKIP {0} hops", ["addition oak", "skip hops"], True),
        ("LIFT {0}", ["addition oak", "skip hops"], False),
        ("PLAN {0}", ["addition oak", "skip hops"], False),
        ("CLOSE {0}", None, False),
        ("HOME {0} {0}", None, False),
        ("START {0} {0} 1.05", [], True),
        ("HOME {0}", [], True),
        ("CLOSE {0}", None, False),
        ("RECIPE {0} 1.011 {1}", None, False),
    ]

    def __init__(self, name, brewer):
        self.name = name
        self.done = 0
        brewer.send(f"RECIPE {name} 1.011 0")

    def acknowledged(self):
        return self.done

    def run(self, _server):
        brewer = Brewer()
        while True:
            pairs, step = divmod(self.done, len(self.STEPS))
            try:
                reply = brewer.exchange(self.STEPS[step][0].format(self.name, (pairs + 1) % 100))
            except ConnectionError:
                return
            if not reply:
                return
            assert reply.startswith("OK"), reply
            self.done += 1

    def expected_after(self, count):
        command, log, is_placed = self.STEPS[(count - 1) % len(self.STEPS)]
        recipes, step = divmod(count, len(self.STEPS))
        closed = 2 * recipes + sum(line == "CLOSE {0}" for line, _, _ in self.STEPS[:step])
        has_home = command in ("HOME {0} {0}", "START {0} {0} 1.05")
        recipe = f"{self.name} finish=1.0110 coldest={recipes % 100}.00"
        if command.startswith(("PLAN {0} hops", "SKIP", "LIFT")):
            recipe += " plan=hops:1.0140"
        return log, is_placed, has_home, closed, recipe

    def observe(self, brewer):
        def ask(query):
            reply = brewer.exchange(query)
            return None if reply.startswith("ERR no_batch") else brewer.lines_after(reply)

        log, [sensor] = ask(f"LOG {self.name}"), ask(f"SENSOR {self.name}")
        return (
            log and [line.split(" ", 2)[2] for line in log],
            " tank=" in sensor,
            sensor.endswith(f" home={self.name}"),
            len(ask(f"BATCHES {self.name}")),
            next(line for line in ask("RECIPES") if line.startswith(f"{self.name} ")),
        )

    def check(self, brewer):
        # The command that got no reply may have been saved, but only as a whole.
        found = self.observe(brewer)
        allowed = [self.expected_after(self.done), self.expected_after(self.done + 1)]
        assert found in allowed, (self.name, found, allowed)


def kill_while_busy(server, clients):
    with ThreadPoolExecutor(len(clients)) as pool:
        runs = [pool.submit(client.run, server) for client in clients]
        try:
            deadline = time.monotonic() + 30
            while not all(client.acknowledged() for client in clients):
                assert time.monotonic() < deadline, "a client got no acknowledgment"
                time.sleep(0.001)
            time.sleep(random.uniform(0, 0.1))
            stopped_early = any(run.done() for run in runs)
        finally:
            server.kill()
            server.wait()
        for run in runs:
            run.result()
        assert not stopped_early, "a client was cut off before the kill"


def main():
    server = start_server()
    try:
        brewer = Brewer()
        brewer.send("RECIPE pale 1.011 16")
        everyone = []
        for turn in range(ROUNDS):
            clients = [Sensor(f"s{turn}-{n}", brewer) for n in range(CLIENTS)]
            clients += [Worker(f"w{turn}-{n}", brewer) for n in range(CLIENTS)]
            kill_while_busy(server, clients)
            server = start_server()
            brewer = Brewer()
            everyone += clients
            for client in everyone:
                client.check(brewer)

        total = sum(client.acknowledged() for client in everyone)
        print(f"{total} acknowledgments outlasted {ROUNDS} kills")
    finally:
        server.kill()


main()
