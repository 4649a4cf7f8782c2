#!/usr/bin/env python3
# Has 999 removed devices object to their removals and to 20 attempts, which makes 20,979
# objections, and checks that ATTEMPTS and GRANT still answer within a second.
import time

from broker import Broker, connect_feed, key, listen

DEVICES, ATTEMPTS = 999, 20
KEY = key("all")
FIRST_ATTEMPT = 2 * DEVICES + 2


def object_to_everything(feed):
    events = [f"OPEN bo phone {KEY}"]
    events += [f"ADD bo t{i} {KEY}" for i in range(DEVICES)]
    events += [f"REMOVE bo t{i}" for i in range(DEVICES)]
    events += ["RECOVER bo x@example.com Lisbon"] * ATTEMPTS
    for event in events:
        assert feed.ask(event).startswith("OK")

    for i in range(DEVICES):
        device = listen("bo", f"t{i}", device_key=KEY)
        for notice in [device.read().split() for _ in range(1 + ATTEMPTS)]:
            assert device.ask(f"OBJECT {notice[1]} {notice[5]}") == "OK"


def within_a_second(send, request):
    began = time.monotonic()
    reply = send(request)
    seconds = time.monotonic() - began
    print(f"{request}: {seconds:.3f} s")
    assert seconds < 1
    return reply


def expect_attempts(feed, states, refusal):
    listed = [line.split(" ", 2) for line in within_a_second(feed.listing, "ATTEMPTS bo")]
    assert [(int(number), state) for number, _, state in listed] == list(
        enumerate(states, FIRST_ATTEMPT)
    )
    assert within_a_second(feed.ask, f"GRANT bo {FIRST_ATTEMPT}") == f"ERR {refusal}"


# Each device holds each attempt twice, by objecting to its removal and then to that attempt.
def held_by(devices):
    def holds(attempt):
        return [f"{i * (1 + ATTEMPTS) + k}:t{i}" for i in devices for k in [1, 2 + attempt]]

    return [f"held {' '.join(holds(attempt))}" for attempt in range(ATTEMPTS)]


with Broker() as broker:
    feed = connect_feed()
    object_to_everything(feed)
    expect_attempts(feed, held_by(range(5)), "held")

    for i in range(DEVICES - 1):
        assert feed.ask(f"SUSPECT bo t{i}").startswith("OK")

    broker.kill_and_restart()

    feed = connect_feed()
    expect_attempts(feed, held_by([DEVICES - 1]), "held")
    assert feed.ask(f"SUSPECT bo t{DEVICES - 1}").startswith("OK")
    expect_attempts(feed, ["waiting"] * ATTEMPTS, "early")
