#!/usr/bin/env python3
# Runs the built broker on a full account, over real sockets, and kills it partway. The argument is
# how many dismissed devices it has besides, in thousands. The gate has time for one thousand, and
# slow/largest.sh gives two, which is the most that the quotas allow.
import sys
import time

from broker import Broker, connect_feed, listen

DEVICES, VOUCHES, LISTENERS, ATTEMPTS = 1000, 4000, 300, 110
DISMISSED = 1000 * (int(sys.argv[1]) if sys.argv[1:] else 1)
ACCOUNT, CONTACT, ORIGIN = "a" * 64, "c" * 320, "o" * 1000

# Vouches from then have settled, and devices that were removed then still hear of attempts.
TEN_DAYS_AGO = time.strftime("AT %Y-%m-%dT%H:%M:%SZ", time.gmtime(time.time() - 10 * 86400))

# Those vouches had just settled, and an attempt from then can just be granted.
THREE_DAYS_AGO = time.strftime("AT %Y-%m-%dT%H:%M:%SZ", time.gmtime(time.time() - 3 * 86400))


def name(number):
    return str(number).rjust(64, "d")


def longest_key(number):
    return str(number).rjust(128, "k")


def listen_as(number, after):
    return listen(ACCOUNT, name(number), after, longest_key(number))


# These devices make one long chain, in which each vouched for the next, and use up the vouches.
def chain(numbers):
    links = list(zip(numbers[1:], numbers))
    backward = [pair for gap in range(1, 5) for pair in zip(numbers, numbers[gap:])]
    events = [f"ADD {ACCOUNT} {name(i)} {longest_key(i)} BY {name(by)}" for i, by in links]
    for device, voucher in backward[: VOUCHES - len(links)]:
        events.append(f"VOUCH {ACCOUNT} {name(device)} BY {name(voucher)}")

    return events


def dismissals(numbers):
    return [f"{verb} {ACCOUNT} {name(i)}" for i in numbers for verb in ["SUSPECT", "REMOVE"]]


# The account is filled once for each thousand dismissed devices, and then for good.
def fill_account(feed):
    events = [f"OPEN {ACCOUNT} {name(0)} {longest_key(0)}"]
    for first in range(DEVICES, DEVICES + DISMISSED, DEVICES):
        others = range(first + 1, first + DEVICES)
        events += [f"ADD {ACCOUNT} {name(first)} {longest_key(first)}", *dismissals([first])]
        events += chain([0, *others]) + dismissals(others)

    events += chain(range(DEVICES))
    for number, event in enumerate(events, 1):
        told = f" {event.split()[2]}=bare" if event.startswith("REMOVE") else ""
        assert feed.ask(f"{TEN_DAYS_AGO} {event}") == f"OK {number}{told}"

    assert feed.ask(f"ADD {ACCOUNT} one-more {longest_key(0)}") == "ERR full"
    assert feed.ask(f"VOUCH {ACCOUNT} {name(0)} BY {name(900)}") == "ERR full"
    assert len(feed.listing(f"HISTORY {ACCOUNT}")) == 100


# Each device on the chain is told the longest details, and each dismissed one still hears.
def grant_attempt(feed):
    attempt = feed.ask(f"{THREE_DAYS_AGO} RECOVER {ACCOUNT} {CONTACT} {ORIGIN}").split()[1]
    reply = feed.ask(f"GRANT {ACCOUNT} {attempt}")
    assert (reply.count("=full"), reply.count("=bare")) == (DEVICES, DISMISSED)
    for i in range(0, DEVICES + DISMISSED, 37):
        expected = f"granted {attempt}" + (f" to {CONTACT} {ORIGIN}" if i < DEVICES else "")
        assert listen_as(i, attempt).read().split(" ", 3)[3] == expected


# A suspect in the middle of the chain demotes the half that follows it.
def tell_everyone(feed):
    suspicion = int(feed.ask(f"SUSPECT {ACCOUNT} {name(500)}").removeprefix("OK "))
    standings = [line.split()[1] for line in feed.listing(f"DEVICES {ACCOUNT}")]
    assert standings == (
        ["established"] + ["doubtful"] * DISMISSED + ["established"] * 499 + ["doubtful"] * 500
    )

    around_suspect = range(500 - LISTENERS // 2, 500 + LISTENERS // 2)
    listeners = {i: listen_as(i, suspicion) for i in around_suspect}
    for _ in range(ATTEMPTS):
        told = feed.ask(f"RECOVER {ACCOUNT} {CONTACT} {ORIGIN}").split()[2:]
        assert len(told) == DEVICES + DISMISSED

    # Nobody has read anything yet, and that hasn't held up the feed.
    for i, listener in listeners.items():
        expected = f"recovery full {CONTACT} {ORIGIN}" if i < 500 else "recovery bare"
        for _ in range(ATTEMPTS):
            assert listener.read().split(" ", 3)[3] == expected


# The owner's objection to a removal holds every attempt but the one that was granted.
def end_attempt(feed):
    granted, _, state = feed.listing(f"ATTEMPTS {ACCOUNT}")[0].split()
    assert state == "granted"

    attempts = [line.split() for line in feed.listing(f"ATTEMPTS {ACCOUNT} {granted}")]
    assert [words[2:] for words in attempts] == [["held", f"1:{name(0)}"]] * 100

    first = attempts[0][0]
    assert feed.ask(f"GRANT {ACCOUNT} {first}") == "ERR held"
    assert feed.ask(f"LIFT {ACCOUNT} 1").startswith("OK")
    assert feed.ask(f"GRANT {ACCOUNT} {first}") == "ERR early"
    assert feed.ask(f"DENY {ACCOUNT} {first}").count("=bare") == DEVICES + DISMISSED


def timed(step, *arguments):
    began = time.monotonic()
    step(*arguments)
    print(f"{step.__name__}: {time.monotonic() - began:.1f} s")


with Broker() as broker:
    feed = connect_feed()
    timed(fill_account, feed)
    timed(grant_attempt, feed)
    timed(tell_everyone, feed)

    # The account had no room for this remover, which mustn't hide the removal.
    assert feed.ask(f"REMOVE {ACCOUNT} {name(1)} BY one-more").endswith(f" {name(1)}=object")
    removal = int(feed.ask(f"REMOVE {ACCOUNT} {name(0)} BY {name(999)}").split()[1])

    broker.kill_and_restart()

    owner = listen_as(0, after=removal - 1)
    _, number, _, kind, amount, code, _, remover = owner.read().split()
    assert (int(number), kind, amount, remover) == (removal, "removal", "object", name(999))
    assert owner.ask(f"OBJECT {removal} {code}") == "OK"
    [objection] = connect_feed().listing("OBJECTIONS")
    assert objection.split()[2:] == [ACCOUNT, name(0), str(removal)]
    timed(end_attempt, connect_feed())

    broker.process.terminate()
    assert broker.process.wait(10) == 0
