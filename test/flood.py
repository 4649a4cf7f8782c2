#!/usr/bin/env python3
# Floods the built broker with clients that keep sending after they've been refused, and checks
# that a removed device and the feed still get in.
import contextlib
import socket
import threading
import time

from broker import PORT, TOKEN, Client, start

OPEN_FILES, FLOODERS = 256, 200


def keep_sending(flooders, is_over):
    while not is_over.wait(0.05):
        for flooder in flooders:
            with contextlib.suppress(OSError):
                flooder.send(b"x")


@contextlib.contextmanager
def flood(first_words):
    flooders, is_over = [], threading.Event()
    sender = threading.Thread(target=keep_sending, args=(flooders, is_over))
    sender.start()
    try:
        for _ in range(FLOODERS):
            flooder = socket.create_connection(("127.0.0.1", PORT), timeout=60)
            with contextlib.suppress(ConnectionError):
                flooder.sendall(first_words)
            flooder.setblocking(False)
            flooders.append(flooder)
            time.sleep(0.002)

        yield
    finally:
        is_over.set()
        sender.join()
        for flooder in flooders:
            flooder.close()


# A flood may leave a connection free by chance, so this takes several.
def expect_room():
    feeds = []
    for _ in range(5):
        time.sleep(0.1)
        feeds.append(Client(f"FEED {TOKEN}"))
        assert Client("LISTEN ann phone the-secret-key-of-phone").read().startswith("NOTICE 3 ")


broker = start(OPEN_FILES)
try:
    feed = Client(f"FEED {TOKEN}")
    assert feed.ask("OPEN ann phone the-secret-key-of-phone") == "OK 1"
    assert feed.ask("ADD ann thief the-secret-key-of-thief") == "OK 2"
    assert feed.ask("REMOVE ann phone BY thief") == "OK 3 phone=object"

    with flood(b"HELLO\n"):
        expect_room()
finally:
    broker.kill()
