# What the scripts share: starting the built broker, and talking to it over real sockets. The test
# runner sets PROGRAM and PORT.
import os
import resource
import socket
import subprocess

PROGRAM = os.environ["PROGRAM"]
PORT = int(os.environ["PORT"])
TOKEN = "a-token-for-the-script"


# Runs the broker for the length of a `with` block, and then kills it.
class Broker:
    def __init__(self, *flags, open_files=None, **settings):
        self.flags, self.open_files, self.settings = flags, open_files, settings

    def __enter__(self):
        self.start()
        return self

    def __exit__(self, *_):
        self.kill()

    def start(self):
        def limit_open_files():
            if self.open_files:
                resource.setrlimit(resource.RLIMIT_NOFILE, (self.open_files, self.open_files))

        self.process = subprocess.Popen(
            [PROGRAM, "--listen", f"127.0.0.1:{PORT}", *self.flags],
            env={**os.environ, "FEED_TOKENS": f"team:{TOKEN}", **self.settings},
            stdout=subprocess.PIPE,
            preexec_fn=limit_open_files,
        )
        assert self.process.stdout.readline().startswith(b"listening on")

    def kill(self):
        self.process.kill()
        self.process.wait()

    def kill_and_restart(self):
        self.kill()
        self.start()


class Client:
    def __init__(self, greeting):
        self.socket = socket.create_connection(("127.0.0.1", PORT), timeout=60)
        self.lines = self.socket.makefile("r", encoding="utf-8")
        reply = self.ask(greeting)
        assert reply == "OK", reply

    def read(self):
        return self.lines.readline().rstrip("\n")

    def ask(self, line):
        self.socket.sendall(line.encode() + b"\n")
        return self.read()

    def listing(self, line):
        return [self.read() for _ in range(int(self.ask(line).split()[1]))]


def connect_feed():
    return Client(f"FEED {TOKEN}")


def key(device):
    return f"the-secret-key-of-{device}"


def listen_line(account, device, after="", device_key=None):
    return f"LISTEN {account} {device} {device_key or key(device)} {after}".rstrip()


def listen(account, device, after="", device_key=None):
    return Client(listen_line(account, device, after, device_key))


# The system holds little for this socket, so the broker's sends soon wait if it isn't read.
def connect_narrowly():
    narrow = socket.socket()
    narrow.settimeout(60)
    narrow.setsockopt(socket.SOL_SOCKET, socket.SO_RCVBUF, 1024)
    narrow.setsockopt(socket.IPPROTO_TCP, socket.TCP_MAXSEG, 536)
    narrow.connect(("127.0.0.1", PORT))
    return narrow


# For a script that holds the other end of many connections.
def allow_many_sockets():
    _, hard_limit = resource.getrlimit(resource.RLIMIT_NOFILE)
    resource.setrlimit(resource.RLIMIT_NOFILE, (min(hard_limit, 4096), hard_limit))
