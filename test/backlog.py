#!/usr/bin/env python3
# Has clients close their sending side, as `nc -N` does and a simulated connection can't. A device
# is still sent all of its waiting notices, and a line that has no line feed never runs.
import socket

from broker import Broker, connect_feed, key, listen

LAST = 252


def last_replies(client, last_words):
    client.socket.sendall(last_words)
    client.socket.shutdown(socket.SHUT_WR)
    return client.lines.read().splitlines()


# Returns the numbers of the notices that come before the broker closes, and the other lines.
def hear_to_the_end(after, last_words):
    lines = last_replies(listen("ann", "phone", after), last_words)
    numbers = [int(line.split()[1]) for line in lines if line.startswith("NOTICE")]
    return numbers, [line for line in lines if not line.startswith("NOTICE")]


with Broker():
    feed = connect_feed()
    assert feed.ask(f"OPEN ann phone {key('phone')}") == "OK 1"
    for _ in range(2, LAST):
        assert feed.ask("RECOVER ann thief@example.com Lisbon").startswith("OK")

    assert last_replies(connect_feed(), b"REMOVE ann phone") == []
    assert feed.listing(f"HISTORY ann {LAST - 1}") == []
    assert feed.ask("REMOVE ann phone BY thief") == f"OK {LAST} phone=object"

    for after in range(1, LAST + 1):
        for last_words in [b"", b"OBJ", b"OBJECT 1 a-guess\n", b"OBJECT 1 a-guess\n" * 3 + b"OBJ"]:
            replies = ["ERR no_chance"] * last_words.count(b"\n")
            expected = (list(range(after + 1, LAST + 1)), replies)
            assert hear_to_the_end(after, last_words) == expected, (after, last_words)
