#!/usr/bin/env python3
# Has all of a thief's devices keep the built broker busy, and checks that the feed isn't held up.
import time

from broker import TOKEN, Client, allow_many_sockets, start

PUPPETS = 999

# These take well under a second. If each waits for all the puppets, they take over half a minute.
EVENTS, SECONDS = 100, 10


def key(device):
    return f"the-secret-key-of-{device}"


def expect_prompt_feed(feed):
    deadline = time.monotonic() + SECONDS
    for _ in range(EVENTS):
        assert feed.ask("RECOVER bo bo@example.com Oslo").startswith("OK")
        assert time.monotonic() < deadline, "the feed was held up"
        time.sleep(0.01)


allow_many_sockets()
broker = start()
try:
    feed = Client(f"FEED {TOKEN}")
    for account in ["ann", "bo"]:
        assert feed.ask(f"OPEN {account} phone {key('phone')}") == "OK 1"
    for puppet in range(PUPPETS):
        assert feed.ask(f"ADD ann {puppet} {key(puppet)} BY phone").startswith("OK")
    attempt = int(feed.ask("RECOVER ann thief@example.com Lisbon").split()[1])

    puppets = [Client(f"LISTEN ann {puppet} {key(puppet)} {attempt}") for puppet in range(PUPPETS)]
    for puppet in puppets:
        puppet.socket.sendall(f"OBJECT {attempt} a-guess\n".encode() * 1000)

    expect_prompt_feed(feed)
finally:
    broker.kill()
