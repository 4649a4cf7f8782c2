#!/usr/bin/env python3
# Runs the built broker with too few open files for all of a thief's devices, and checks that the
# device that they removed still hears of it and objects.
import contextlib

from broker import TOKEN, Client, allow_many_sockets, start

OPEN_FILES, PUPPETS = 1024, 999


def key(device):
    return f"the-secret-key-of-{device}"


def listen(device):
    return Client(f"LISTEN ann {device} {key(device)}")


# They never stop sending, even on a connection that has lost its seat.
def connect_puppets():
    puppets = []
    for number in range(PUPPETS):
        puppets.append(listen(number))
        if number % 20 == 0:
            for puppet in puppets:
                with contextlib.suppress(ConnectionError):
                    puppet.socket.send(b"OBJECT 1 a-guess\n")

    return puppets


def expect_objection(phone, number, kind):
    words = phone.read().split()
    assert (words[1], words[3], words[4]) == (str(number), kind, "object"), words
    assert phone.ask(f"OBJECT {number} {words[5]}") == "OK"


allow_many_sockets()
broker = start(OPEN_FILES)
try:
    feed = Client(f"FEED {TOKEN}")
    assert feed.ask(f"OPEN ann phone {key('phone')}") == "OK 1"
    for puppet in range(PUPPETS):
        assert feed.ask(f"ADD ann {puppet} {key(puppet)}") == f"OK {puppet + 2}"

    removal = PUPPETS + 2
    assert feed.ask("REMOVE ann phone BY 0") == f"OK {removal} phone=object"

    puppets = connect_puppets()
    phone = listen("phone")
    expect_objection(phone, removal, "removal")

    # They all come back, and the phone keeps its connection.
    puppets += connect_puppets()
    new_feed = Client(f"FEED {TOKEN}")
    assert new_feed.ask("RECOVER ann thief@example.com Lisbon").startswith(f"OK {removal + 1} ")
    expect_objection(phone, removal + 1, "recovery")
    assert len(new_feed.listing("OBJECTIONS")) == 2
finally:
    broker.kill()
