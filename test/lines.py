#!/usr/bin/env python3
"""Sends the built server the longest lines, and one that never ends."""
import socket

from support.regions import VALLEY, pair
from support.server import Client, call, load, plan_request, running_server


def takes_a_whole_line_of_closed_paths():
    load(pair())
    client, entry = Client(), b'{"from":"a","to":"b"}'
    entries = b",".join([entry] * ((64 << 20) // (len(entry) + 1) - 5))
    client.socket.sendall(
        b'{"type":"plan","region":"pair","budget":1,"walk_metres":1,"closed":[%b]}\n' % entries)
    assert client.read_answer()[-1]["left_out"] == [{"name": "b", "population": 1}]


def refuses_a_long_line():
    client = Client()
    client.socket.sendall(b'{"type":"drop","region":"nowhere"}'.ljust(64 << 20) + b"\n")
    assert client.read()["code"] == "unknown_region"
    client.socket.sendall(b'{"type":"drop","region":"nowhere"}'.ljust((64 << 20) + 1) + b"\n")
    assert client.read()["code"] == "too_large"
    assert client.replies.readline() == b""


def drops_a_last_line_with_no_newline():
    load(VALLEY)
    client = Client()
    client.socket.sendall(b'{"type":"drop","region":"valley"}')
    client.socket.shutdown(socket.SHUT_WR)
    assert client.replies.read() == b""
    added = call(plan_request(VALLEY, 1, 3000))[1]
    assert added == {"type": "added", "site": "Bele", "gain": 600, "covered": 670}


if __name__ == "__main__":
    with running_server():
        takes_a_whole_line_of_closed_paths()
        refuses_a_long_line()
        drops_a_last_line_with_no_newline()
