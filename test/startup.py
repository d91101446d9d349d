#!/usr/bin/env python3
"""Checks the exit codes of a server that mustn't start."""
import sys

sys.dont_write_bytecode = True
from cellar import ADDRESS, Brewer, launch, start_server


def exit_code(server):
    try:
        return server.wait(60)
    finally:
        server.kill()


def main():
    assert exit_code(launch(key="short")) == 2

    first = start_server()
    try:
        # The second has ports of its own, but the same data.
        assert exit_code(launch(port=ADDRESS[1] + 1)) == 3
        assert Brewer().send("TANKS") == "OK 0\n"
    finally:
        first.kill()


main()
