#!/usr/bin/env python3
# Runs the built broker with little memory, and checks that a thief's devices can't use it up,
# whatever they leave unread or unanswered.
import contextlib
import time

from broker import (
    Broker, allow_many_sockets, connect_feed, connect_narrowly, key, listen, listen_line,
)

PUPPETS, ATTEMPTS = 999, 200
LONG_AGO = "AT 2020-01-01T00:00:00Z"
ATTEMPT = f"RECOVER ann {'c' * 320} {'o' * 1000}"


def stall(puppet, after, more):
    stalled = connect_narrowly()
    stalled.setblocking(False)
    with contextlib.suppress(ConnectionError):
        stalled.send(listen_line("ann", puppet, after).encode() + b"\n" + more)
    time.sleep(0.001)
    return stalled


def fill_account(feed):
    assert feed.ask(f"{LONG_AGO} OPEN ann phone {key('phone')}") == "OK 1"
    for puppet in range(PUPPETS):
        assert feed.ask(f"{LONG_AGO} ADD ann {puppet} {key(puppet)} BY phone").startswith("OK")
    for _ in range(ATTEMPTS):
        assert feed.ask(ATTEMPT).startswith("OK")


def expect_service(feed, has_backlog, more):
    last = int(feed.ask(ATTEMPT).split()[1])
    phone = listen("ann", "phone", last)
    puppets = []
    for puppet in range(PUPPETS):
        puppets.append(stall(puppet, 0 if has_backlog else last, more))
        if puppet % 50 == 0:
            assert feed.ask(ATTEMPT).startswith("OK")
            assert phone.read().split()[4] == "full"


allow_many_sockets()
for memory in ["128M", "256M"]:
    with Broker(STET_MEMORY=memory):
        feed = connect_feed()
        if feed.ask("HISTORY ann 99999") == "ERR no_account":
            fill_account(feed)

        for has_backlog in [True, False]:
            for more in [b"", b"OBJECT 1 a-guess\n" * 5000]:
                print(memory, has_backlog, len(more))
                expect_service(feed, has_backlog, more)
