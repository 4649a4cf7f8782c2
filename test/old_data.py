#!/usr/bin/env python3
# Starts the built broker on data from the last build in which attempts had no outcomes.
#
# before_outcomes.tar.gz is that build's data folder, without the files that only reserve room.
# Ann's account has a phone, a laptop and a thief's device, and event 4 is an attempt. The phone and
# the laptop were removed as events 5 and 6. The laptop objected to 4, and then the phone to 5.
import os
import tarfile

from broker import Broker, connect_feed

ATTEMPT = "4 2027-01-04T00:00:00.000Z"

with tarfile.open(os.path.join(os.path.dirname(__file__), "before_outcomes.tar.gz")) as archive:
    archive.extractall("data")

with Broker():
    feed = connect_feed()
    assert feed.listing("ATTEMPTS ann") == [f"{ATTEMPT} held 1:laptop 2:phone"]
    assert feed.ask("GRANT ann 4") == "ERR held"

    assert feed.ask("LIFT ann 1") == "OK 7"
    assert feed.ask("GRANT ann 4") == "ERR held"
    assert feed.ask("SUSPECT ann phone") == "OK 8"
    assert feed.ask("GRANT ann 4").startswith("OK 9 ")
    assert feed.listing("ATTEMPTS ann") == [f"{ATTEMPT} granted"]
