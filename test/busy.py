#!/usr/bin/env python3
# Has all of a thief's devices keep the built broker busy, in each way that they can, and checks
# that the feed isn't held up, and that the owner's phone is still served.
import socket
import time

from broker import PORT, Broker, allow_many_sockets, connect_feed, key, listen, listen_line

PUPPETS, ATTEMPTS = 999, 500

# These take well under a second. If each waits for all the puppets, they take over half a minute.
EVENTS, SECONDS = 100, 10


def expect_prompt_feed(feed):
    deadline = time.monotonic() + SECONDS
    for _ in range(EVENTS):
        assert feed.ask("RECOVER bo bo@example.com Oslo").startswith("OK")
        assert time.monotonic() < deadline, "the feed was held up"
        time.sleep(0.01)


# Every device is removed after the attempts, so it has a backlog and a code. This returns the
# number of an attempt that follows all that.
def fill_account(feed):
    assert feed.ask(f"OPEN ann phone {key('phone')}") == "OK 1"
    for puppet in range(PUPPETS):
        assert feed.ask(f"ADD ann {puppet} {key(puppet)} BY phone").startswith("OK")
    for _ in range(ATTEMPTS):
        assert feed.ask("RECOVER ann thief@example.com Lisbon").startswith("OK")
    for device in [*range(PUPPETS), "phone"]:
        assert feed.ask(f"REMOVE ann {device}").startswith("OK")

    return int(feed.ask("RECOVER ann thief@example.com Lisbon").split()[1])


def repeating(request, last):
    puppets = [listen("ann", puppet, last - 1) for puppet in range(PUPPETS)]
    codes = [puppet.read().split()[5] for puppet in puppets]
    for puppet, code in zip(puppets, codes):
        puppet.socket.sendall(f"{request}\n".format(last=last, code=code).encode() * 1000)

    return puppets


def replaying():
    puppets = [socket.create_connection(("127.0.0.1", PORT)) for _ in range(PUPPETS)]
    for number, puppet in enumerate(puppets):
        puppet.sendall(listen_line("ann", number).encode() + b"\n")

    return puppets


allow_many_sockets()
with Broker():
    feed = connect_feed()
    assert feed.ask(f"OPEN bo phone {key('phone')}") == "OK 1"
    last = fill_account(feed)

    objections = ["OBJECT {last} a-guess", "OBJECT {last} {code}", "OBJECT bad words"]
    for request in [*objections, "DISPUTE {last}", None]:
        print(request or "replaying")
        puppets = repeating(request, last) if request else replaying()
        expect_prompt_feed(feed)

        phone = listen("ann", "phone", last - 1)
        assert phone.ask(f"OBJECT {last} {phone.read().split()[5]}") == "OK"
