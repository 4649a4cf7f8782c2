#!/usr/bin/env python3
# Runs the built broker with too few open files for all of a thief's devices, and checks that the
# device that they removed still hears of it and objects.
import contextlib

from broker import Broker, allow_many_sockets, connect_feed, key, listen

OPEN_FILES, PUPPETS = 1024, 999


# They never stop sending, even on a connection that has lost its seat.
def connect_puppets():
    puppets = []
    for number in range(PUPPETS):
        puppets.append(listen("ann", number))
        if number % 20 == 0:
            for puppet in puppets:
                with contextlib.suppress(ConnectionError):
                    puppet.socket.send(b"OBJECT 1 a-guess\n")

    return puppets


def expect_objection(phone, number, kind):
    words = phone.read().split()
    assert (words[1], words[3], words[4]) == (str(number), kind, "object"), words
    assert phone.ask(f"OBJECT {number} {words[5]}") == "OK"


allow_many_sockets()
with Broker(open_files=OPEN_FILES):
    feed = connect_feed()
    assert feed.ask(f"OPEN ann phone {key('phone')}") == "OK 1"
    for puppet in range(PUPPETS):
        assert feed.ask(f"ADD ann {puppet} {key(puppet)}") == f"OK {puppet + 2}"

    removal = PUPPETS + 2
    assert feed.ask("REMOVE ann phone BY 0") == f"OK {removal} phone=object"

    puppets = connect_puppets()
    phone = listen("ann", "phone")
    expect_objection(phone, removal, "removal")

    # They all come back, and the phone keeps its connection.
    puppets += connect_puppets()
    new_feed = connect_feed()
    assert new_feed.ask("RECOVER ann thief@example.com Lisbon").startswith(f"OK {removal + 1} ")
    expect_objection(phone, removal + 1, "recovery")
    assert len(new_feed.listing("OBJECTIONS")) == 2
