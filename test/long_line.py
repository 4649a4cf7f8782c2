#!/usr/bin/env python3
# Sends the built broker an attempt and then a removal, each far larger than its memory, and checks
# that both are told, and that the event after them runs.
from broker import Broker, connect_feed, key, listen

MEGABYTES = 2000


def send_huge(feed, beginning):
    feed.socket.sendall(beginning)
    for _ in range(MEGABYTES):
        feed.socket.sendall(b"a" * 1_000_000)


with Broker(STET_MEMORY="128M"):
    feed = connect_feed()
    assert feed.ask(f"OPEN ann phone {key('phone')}") == "OK 1"
    phone = listen("ann", "phone")

    send_huge(feed, b"RECOVER ann x@example.com ")
    assert phone.read().split(" ", 3)[3] == f"recovery full x@example.com {'a' * 997}..."
    assert feed.read() == "OK 2 phone=full"

    send_huge(feed, b"\nREMOVE ann phone BY ")
    assert phone.read().split()[3:-1] == ["removal", "object"]
    assert feed.read() == "OK 3 phone=object"
    assert feed.ask("\nDENY ann 2") == "OK 4 phone=bare"
