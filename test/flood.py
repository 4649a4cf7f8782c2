#!/usr/bin/env python3
# Floods the built broker with clients that keep sending and never read, however far they got, and
# checks that a removed device and the feed still get in.
import contextlib
import threading
import time

from broker import Broker, connect_feed, connect_narrowly, key, listen, listen_line

OPEN_FILES, FLOODERS = 256, 200
THIEF = listen_line("ann", "thief").encode()

FIRST_WORDS = [
    b"",  # The first line never ends.
    b"HELLO\n",
    b"x" * 3000,
    b"GET / HTTP/1.1\r\n",
    b"FEED a-wrong-token-of-some-length\n",
    b"LISTEN ann phone the-wrong-key-of-phone\n",
    THIEF + b" 99\n",
    THIEF + b" 99\nHELLO\n",
    THIEF + b" 99\n" + b"x" * 3000,
    THIEF + b"\nHELLO\n",  # Its notices are still on their way when it's refused.
]


def keep_sending(flooders, is_over):
    while not is_over.wait(0.05):
        for flooder in flooders:
            with contextlib.suppress(OSError):
                flooder.send(b"x")


@contextlib.contextmanager
def flood(first_words):
    flooders, is_over = [], threading.Event()
    sender = threading.Thread(target=keep_sending, args=(flooders, is_over))
    sender.start()
    try:
        for _ in range(FLOODERS):
            flooder = connect_narrowly()
            with contextlib.suppress(ConnectionError):
                flooder.sendall(first_words)
            flooder.setblocking(False)
            flooders.append(flooder)
            time.sleep(0.002)

        yield
    finally:
        is_over.set()
        sender.join()
        for flooder in flooders:
            flooder.close()


# A flood may leave a connection free by chance, so this takes several.
def expect_room():
    feeds = []
    for _ in range(5):
        time.sleep(0.1)
        feeds.append(connect_feed())
        assert listen("ann", "phone").read().startswith("NOTICE 3 ")


with Broker(open_files=OPEN_FILES):
    feed = connect_feed()
    assert feed.ask(f"OPEN ann phone {key('phone')}") == "OK 1"
    assert feed.ask(f"ADD ann thief {key('thief')}") == "OK 2"
    assert feed.ask("REMOVE ann phone BY thief") == "OK 3 phone=object"
    assert feed.ask("CONFIRM ann thief") == "OK 4"
    for _ in range(45):
        assert feed.ask(f"RECOVER ann {'c' * 320} {'o' * 1000}").endswith("thief=full")

    for first_words in FIRST_WORDS:
        print(first_words[:50])
        with flood(first_words):
            expect_room()
