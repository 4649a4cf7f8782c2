#!/usr/bin/env python3
# Runs the built broker with little memory, and checks that a thief's devices can't use it up by
# leaving their notices unread.
import contextlib
import time

from broker import TOKEN, Client, allow_many_sockets, connect_narrowly, start

PUPPETS, ATTEMPTS = 999, 200
LONG_AGO = "AT 2020-01-01T00:00:00Z"
ATTEMPT = f"RECOVER ann {'c' * 320} {'o' * 1000}"


def key(device):
    return f"the-secret-key-of-{device}"


def stall(puppet):
    stalled = connect_narrowly()
    with contextlib.suppress(ConnectionError):
        stalled.sendall(f"LISTEN ann {puppet} {key(puppet)}\n".encode())
    time.sleep(0.001)
    return stalled


allow_many_sockets()
broker = start(STET_MEMORY="128M")
try:
    feed = Client(f"FEED {TOKEN}")
    assert feed.ask(f"{LONG_AGO} OPEN ann phone {key('phone')}") == "OK 1"
    for puppet in range(PUPPETS):
        assert feed.ask(f"{LONG_AGO} ADD ann {puppet} {key(puppet)} BY phone").startswith("OK")
    for _ in range(ATTEMPTS):
        last = int(feed.ask(ATTEMPT).split()[1])

    phone = Client(f"LISTEN ann phone {key('phone')} {last}")
    puppets = []
    for puppet in range(PUPPETS):
        puppets.append(stall(puppet))
        if puppet % 50 == 0:
            assert feed.ask(ATTEMPT).startswith("OK")
            assert phone.read().split()[4] == "full"
finally:
    broker.kill()
