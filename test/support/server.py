"""Starts the built server, and talks to it over real sockets."""
import contextlib
import json
import os
import socket
import subprocess
import time
from concurrent.futures import ThreadPoolExecutor

PORT = int(os.environ["PORT"])


@contextlib.contextmanager
def running_server(memory=None):
    """Gives the server's process, which has to exit cleanly afterward. `memory` is as in "512M"."""
    command = [os.environ["PROGRAM"], "--listen", f"127.0.0.1:{PORT}"]
    environment = os.environ | ({"STET_MEMORY": memory} if memory else {})
    with subprocess.Popen(command, stdout=subprocess.PIPE, env=environment) as server:
        try:
            assert server.stdout.readline().startswith(b"listening")
            yield server
        finally:
            server.terminate()
    assert server.returncode == 0


def load_request(region):
    return {"type": "load"} | region


def drop_request(region):
    return {"type": "drop", "region": region["region"]}


def plan_request(region, budget, walk_metres, **terms):
    return {"type": "plan", "region": region["region"], "budget": budget,
            "walk_metres": walk_metres} | terms


class Client:
    """One connection. A compact client puts no spaces in its JSON, so a line holds the most."""

    def __init__(self, is_compact=False):
        self.socket = socket.create_connection(("127.0.0.1", PORT), timeout=300)
        self.replies = self.socket.makefile("rb")
        self.separators = (",", ":") if is_compact else None

    def send(self, request):
        self.socket.sendall(json.dumps(request, separators=self.separators).encode() + b"\n")

    def read(self):
        return json.loads(self.replies.readline())

    def read_answer(self):
        """Reads up to the last reply to one request."""
        replies = [self.read()]
        while replies[-1]["type"] not in ("loaded", "dropped", "done", "error"):
            replies.append(self.read())
        return replies

    def call(self, request):
        self.send(request)
        return self.read_answer()

    def load(self, region):
        [reply] = self.call(load_request(region))
        assert reply.get("villages") == len(region["villages"]), reply


def call(request):
    """Sends the request on a new connection, and returns all of its replies."""
    return Client().call(request)


def load(region):
    Client().load(region)


def call_as_netcat(question):
    """Closes its sending side before it reads the plan, and prints how long that took."""
    client, start = Client(), time.monotonic()
    client.send(question)
    client.socket.shutdown(socket.SHUT_WR)
    replies = client.read_answer()
    print(question["region"], question["budget"], question["walk_metres"], question.get("season"),
          replies[0].get("travel"), f"{len(replies)} replies in {time.monotonic() - start:.2f} s")
    return replies


def at_once(function, items):
    with ThreadPoolExecutor(len(items)) as pool:
        return list(pool.map(function, items))
