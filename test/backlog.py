#!/usr/bin/env python3
# Checks that a device is sent all of its waiting notices even if it closes its sending side, as
# `nc -N` does. A simulated connection can't do that.
import socket

from broker import TOKEN, Client, start

KEY = "the-secret-key-of-phone"

broker = start()
try:
    feed = Client(f"FEED {TOKEN}")
    assert feed.ask(f"OPEN ann phone {KEY}") == "OK 1"
    for _ in range(250):
        assert feed.ask("RECOVER ann thief@example.com Lisbon").startswith("OK")
    assert feed.ask("REMOVE ann phone BY thief") == "OK 252 phone=object"

    phone = Client(f"LISTEN ann phone {KEY}")
    phone.socket.shutdown(socket.SHUT_WR)
    assert phone.lines.readlines()[-1].split()[3] == "removal"
finally:
    broker.kill()
