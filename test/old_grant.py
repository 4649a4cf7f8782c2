#!/usr/bin/env python3
# Starts the built broker on data from the last build whose notices of grants named no contact.
#
# bare_grant.tar.gz is that build's data folder, without the files that only reserve room. Ann's
# phone and laptop are established, and a thief's device isn't. Event 4 is an attempt for
# x@example.com from Lisbon, and event 5 is its grant.
import os
import tarfile

from broker import Broker, listen

BARE = "NOTICE 5 2027-01-08T00:00:00.000Z granted 4"


def notice_for(device):
    return listen("ann", device, after=4).read()


with tarfile.open(os.path.join(os.path.dirname(__file__), "bare_grant.tar.gz")) as archive:
    archive.extractall("data")

with Broker():
    for device in ["phone", "laptop"]:
        assert notice_for(device) == f"{BARE} to x@example.com Lisbon"
    assert notice_for("thief") == BARE
