#!/usr/bin/env python3
# Has the team make room for a vouch, and then for all the devices that an account may ever have.
# Those must still be told things, and their account must still be full after the broker is killed.
from broker import Broker, connect_feed, key, listen

DEVICES, DISMISSED = 3000, 2500
KEY = key("all")


def make_room_for_vouch(feed):
    events = [f"OPEN cy phone {KEY}", f"ADD cy laptop {KEY}"]
    events += [f"ADD cy t{i} {KEY}" for i in range(64)]
    events += [f"VOUCH cy t{a} BY t{b}" for a in range(64) for b in range(64) if a != b][:4000]
    for number, event in enumerate(events, 1):
        assert feed.ask(event) == f"OK {number}"

    assert feed.ask("VOUCH cy laptop BY phone") == "ERR full"
    assert feed.ask("SUSPECT cy t0") == "OK 4067"
    assert feed.ask("VOUCH cy laptop BY phone") == "ERR full"
    assert feed.ask("REMOVE cy t0") == "OK 4068 t0=bare"
    assert feed.ask("VOUCH cy laptop BY phone") == "OK 4069"


def fill_account(feed):
    assert feed.ask(f"OPEN di phone {KEY}") == "OK 1"
    for i in range(DEVICES - 1):
        reply = feed.ask(f"ADD di t{i} {KEY}")
        assert reply.startswith("OK"), (i, reply)
        if i < DISMISSED:
            assert feed.ask(f"SUSPECT di t{i}").startswith("OK")
            assert feed.ask(f"REMOVE di t{i}").endswith(f" t{i}=bare")


with Broker() as broker:
    feed = connect_feed()
    make_room_for_vouch(feed)
    fill_account(feed)
    assert feed.ask(f"ADD di phone2 {KEY}") == "ERR full"

    attempt = DEVICES + 2 * DISMISSED + 1
    others = " ".join(f"t{i}=bare" for i in range(DEVICES - 1))
    assert feed.ask("RECOVER di x@example.com Lisbon") == f"OK {attempt} phone=full {others}"
    assert feed.ask("REMOVE di phone") == f"OK {attempt + 1} phone=object"

    broker.kill_and_restart()

    assert connect_feed().ask(f"ADD di phone2 {KEY}") == "ERR full"
    phone = listen("di", "phone", device_key=KEY)
    for number, kind in [(attempt, "recovery"), (attempt + 1, "removal")]:
        words = phone.read().split()
        assert (words[1], words[3], words[4]) == (str(number), kind, "object"), words
