#!/usr/bin/env python3
# Starts the built broker on data from the last build that kept invisible characters in a contact.
#
# invisible_contact.tar.gz is that build's data folder, without the files that only reserve room.
# Ann's phone and laptop are established, and a thief's device isn't. Event 4 is an attempt, event 5
# is one with U+200B in its contact, and event 6 grants 4.
import os
import tarfile

from broker import Broker, listen

TIME = "2027-01-08T00:00:00.000Z"


def notices_for(device):
    listener = listen("ann", device, after=4)
    return [listener.read(), listener.read()]


with tarfile.open(os.path.join(os.path.dirname(__file__), "invisible_contact.tar.gz")) as archive:
    archive.extractall("data")

with Broker():
    assert notices_for("phone") == [
        f"NOTICE 5 {TIME} recovery full ann\u200b@example.org Porto",
        f"NOTICE 6 {TIME} granted 4 to x@example.com Lisbon",
    ]
    assert notices_for("thief") == [f"NOTICE 5 {TIME} recovery bare", f"NOTICE 6 {TIME} granted 4"]
