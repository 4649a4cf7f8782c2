# What the scripts share: starting the built broker, and talking to it over real sockets. The test
# runner sets PROGRAM and PORT.
import os
import resource
import socket
import subprocess

PORT = int(os.environ["PORT"])
TOKEN = "a-token-for-the-script"


class Client:
    def __init__(self, greeting):
        self.socket = socket.create_connection(("127.0.0.1", PORT), timeout=60)
        self.lines = self.socket.makefile("r", encoding="utf-8")
        reply = self.ask(greeting)
        assert reply == "OK", reply

    def read(self):
        return self.lines.readline().rstrip("\n")

    def ask(self, line):
        self.socket.sendall(line.encode() + b"\n")
        return self.read()

    def listing(self, line):
        return [self.read() for _ in range(int(self.ask(line).split()[1]))]


# The system holds little for this socket, so the broker's sends soon wait if it isn't read.
def connect_narrowly():
    narrow = socket.socket()
    narrow.settimeout(60)
    narrow.setsockopt(socket.SOL_SOCKET, socket.SO_RCVBUF, 1024)
    narrow.setsockopt(socket.IPPROTO_TCP, socket.TCP_MAXSEG, 536)
    narrow.connect(("127.0.0.1", PORT))
    return narrow


# For a script that holds the other end of many connections.
def allow_many_sockets():
    _, hard_limit = resource.getrlimit(resource.RLIMIT_NOFILE)
    resource.setrlimit(resource.RLIMIT_NOFILE, (min(hard_limit, 4096), hard_limit))


def start(open_files=None, **settings):
    def limit_open_files():
        if open_files:
            resource.setrlimit(resource.RLIMIT_NOFILE, (open_files, open_files))

    broker = subprocess.Popen(
        [os.environ["PROGRAM"], "--listen", f"127.0.0.1:{PORT}"],
        env={**os.environ, "FEED_TOKENS": f"team:{TOKEN}", **settings},
        stdout=subprocess.PIPE,
        preexec_fn=limit_open_files,
    )
    assert broker.stdout.readline().startswith(b"listening on")
    return broker
