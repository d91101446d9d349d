"""What the scripts share: the built server, and clients for it. The runner sets PROGRAM and PORT."""
import hmac
import os
import socket
import subprocess
import time

ADDRESS = ("127.0.0.1", int(os.environ["PORT"]))
TOKEN = os.urandom(16).hex()
KEY = os.urandom(16).hex()


def launch(port=ADDRESS[1], key=KEY):
    address = f"{ADDRESS[0]}:{port}"
    return subprocess.Popen(
        [os.environ["PROGRAM"], "--listen", address, "--sensors", address],
        env={**os.environ, "TOKENS": f"ann:{TOKEN}", "SENSOR_KEY": key, "DATA": "data"},
        stdout=subprocess.PIPE,
    )


def start_server():
    server = launch()
    assert server.stdout.readline().startswith(b"listening on")
    return server


def time_text(at):
    return time.strftime("%Y-%m-%dT%H:%M:%SZ", time.gmtime(at))


class Brewer:
    def __init__(self):
        self.stream = socket.create_connection(ADDRESS, timeout=60).makefile("rw")
        self.send(f"AUTH {TOKEN}")

    def exchange(self, request):
        """Returns the reply's first line, which is empty if the connection has ended."""
        print(request, file=self.stream, flush=True)
        return self.stream.readline()

    def send(self, request, at=None):
        if at is not None:
            request += f" AT {time_text(at)}"
        reply = self.exchange(request)
        assert reply.startswith("OK"), (request, reply)
        return reply

    def lines_after(self, reply):
        return [self.stream.readline().rstrip() for _ in range(int(reply.split()[1]))]

    def ask(self, query):
        began = time.monotonic()
        lines = self.lines_after(self.send(query))
        print(f"{query}: {len(lines)} lines in {time.monotonic() - began:.2f} s")
        return lines


def datagram(sensor, taken, gravity, temperature):
    body = f"READING {sensor} {taken} {gravity:.4f} {temperature} {int(time.time())}"
    signature = hmac.digest(KEY.encode(), body.encode(), "sha256").hex()
    return f"{body} {signature}".encode()
