#!/usr/bin/env python3
# Sends the built broker an attempt that's far larger than its memory, and checks that the attempt
# and the removal after it are both told.
from broker import TOKEN, Client, start

KEY = "the-secret-key-of-phone"
MEGABYTES = 2000

broker = start(STET_MEMORY="128M")
try:
    feed = Client(f"FEED {TOKEN}")
    assert feed.ask(f"OPEN ann phone {KEY}") == "OK 1"
    phone = Client(f"LISTEN ann phone {KEY}")

    feed.socket.sendall(b"RECOVER ann x@example.com ")
    for _ in range(MEGABYTES):
        feed.socket.sendall(b"a" * 1_000_000)

    assert phone.read().split(" ", 3)[3] == f"recovery full x@example.com {'a' * 997}..."
    assert feed.ask("\nREMOVE ann phone") == "OK 2 phone=full"
    assert feed.read() == "OK 3 phone=object"
    assert phone.read().split()[3:5] == ["removal", "object"]
finally:
    broker.kill()
