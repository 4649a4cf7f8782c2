#!/usr/bin/env python3
# Starts the built broker on data that older builds saved. Each archive in old_data/ is such a data
# folder, without the files that only reserve room. In each, Ann's phone and laptop were
# established, a thief's device wasn't, and event 4 is an attempt.
import contextlib
import pathlib
import shutil
import tarfile

from broker import Broker, connect_feed, listen

TIME = "2027-01-08T00:00:00.000Z"


@contextlib.contextmanager
def broker_on(name):
    with tarfile.open(pathlib.Path(__file__).parent / "old_data" / name) as archive:
        archive.extractall("data")

    with Broker():
        yield

    shutil.rmtree("data")


def notices_after_attempt(device, count):
    listener = listen("ann", device, after=4)
    return [listener.read() for _ in range(count)]


# The last build in which attempts had no outcomes. The phone and the laptop were removed as events
# 5 and 6. The laptop objected to 4, and then the phone to 5.
with broker_on("before_outcomes.tar.gz"):
    feed, attempt = connect_feed(), "4 2027-01-04T00:00:00.000Z"
    assert feed.listing("ATTEMPTS ann") == [f"{attempt} held 1:laptop 2:phone"]
    assert feed.ask("GRANT ann 4") == "ERR held"

    assert feed.ask("LIFT ann 1") == "OK 7"
    assert feed.ask("GRANT ann 4") == "ERR held"
    assert feed.ask("SUSPECT ann phone") == "OK 8"
    assert feed.ask("GRANT ann 4").startswith("OK 9 ")
    assert feed.listing("ATTEMPTS ann") == [f"{attempt} granted"]

# The last build whose notices of grants gave no details. Event 5 grants 4.
with broker_on("bare_grant.tar.gz"):
    bare = f"NOTICE 5 {TIME} granted 4"
    for device in ["phone", "laptop"]:
        assert notices_after_attempt(device, 1) == [f"{bare} to x@example.com Lisbon"]
    assert notices_after_attempt("thief", 1) == [bare]

# The last build that kept invisible characters in a contact. Event 5 is an attempt with U+200B in
# its contact, and event 6 grants 4.
with broker_on("invisible_contact.tar.gz"):
    assert notices_after_attempt("phone", 2) == [
        f"NOTICE 5 {TIME} recovery full ann\u200b@example.org Porto",
        f"NOTICE 6 {TIME} granted 4 to x@example.com Lisbon",
    ]
    assert notices_after_attempt("thief", 2) == [
        f"NOTICE 5 {TIME} recovery bare",
        f"NOTICE 6 {TIME} granted 4",
    ]
