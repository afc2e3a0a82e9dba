"""Starts the built server, and asks it questions."""
import contextlib
import json
import os
import socket
import subprocess

PORT = int(os.environ["PORT"])
MAX_CENTS = 10**10
MAX_DATAGRAM = 65507
ROUNDED_STEPS = ["yearly_pay", "allowance_cut", "yearly_tax", "tax_to_date", "bonus_tax"]


def command(tables):
    with open("tables.json", "w") as file:
        json.dump({"tables": tables}, file)
    return [os.environ["PROGRAM"], "--listen", f"127.0.0.1:{PORT}", "--tables", "tables.json"]


@contextlib.contextmanager
def running(tables):
    server = subprocess.Popen(command(tables), stdout=subprocess.PIPE)
    try:
        assert server.stdout.readline().startswith(b"listening"), "the server didn't start"
        yield server
        server.terminate()
        assert server.wait(30) == 0, "the server didn't stop cleanly"
    finally:
        server.kill()


def terminal():
    client = socket.socket(socket.AF_INET, socket.SOCK_DGRAM)
    client.settimeout(30)
    client.connect(("127.0.0.1", PORT))
    return client


def send(client, question, size=1200):
    client.send(json.dumps(question).encode().ljust(size))


def ask(client, question, size=1200):
    send(client, question, size)
    reply = json.loads(client.recv(MAX_DATAGRAM))
    assert reply["id"] == question["id"]
    return ask(client, question, reply["pad_to"]) if reply["status"] == "too_short" else reply
