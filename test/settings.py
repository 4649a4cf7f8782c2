#!/usr/bin/env python3
# Checks the built broker's settings, its exit codes, and who may read its data.
import os
import pathlib
import subprocess

from broker import PORT, PROGRAM, TOKEN, Broker, Client, connect_feed, key

OTHER_TOKEN = "another-token-for-the-script"
TOKENS = f"team:{TOKEN},night-shift:{OTHER_TOKEN}"
FOLDER = pathlib.Path("elsewhere")
OTHER_PORT = ["--listen", f"127.0.0.1:{PORT + 1}"]


def exit_code(*flags, **settings):
    inherited = {name: value for name, value in os.environ.items() if name != "FEED_TOKENS"}
    return subprocess.run([PROGRAM, *flags], env={**inherited, **settings}, timeout=60).returncode


os.umask(0)  # The broker has to keep its files private by itself.
with Broker("--data", FOLDER, FEED_TOKENS=TOKENS):
    feed, other_feed = connect_feed(), Client(f"FEED {OTHER_TOKEN}")
    assert feed.ask(f"OPEN ann phone {key('phone')}") == "OK 1"
    assert other_feed.ask("RECOVER ann x@example.com Lisbon") == "OK 2 phone=full"
    history = feed.listing("HISTORY ann")
    assert len(history) == 2 and other_feed.listing("HISTORY ann") == history

    files = list(FOLDER.rglob("*"))
    assert files
    for path in [FOLDER, *files]:
        assert path.stat().st_mode & 0o077 == 0, path

    assert exit_code(*OTHER_PORT, "--data", FOLDER, FEED_TOKENS=TOKENS) == 3
    assert feed.listing("HISTORY ann") == history

assert exit_code(*OTHER_PORT) == 2
assert exit_code(FEED_TOKENS=TOKENS) == 2
