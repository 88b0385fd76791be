#!/usr/bin/env python3
# Runs README.md's script against the built server: first as README.md says to, and then through a
# tunnel whose replies stop early while its requests still get through.
import os
import pathlib
import re
import socket
import subprocess
import sys
import threading

README = (pathlib.Path(__file__).resolve().parent.parent / "README.md").read_text(encoding="utf-8")
SCRIPT = re.search(r"```python\n(.*?)```", README, re.DOTALL)[1]
SERVER = ("127.0.0.1", int(os.environ["PORT"]))
SAVED = pathlib.Path("smallest.txt")


class Run:
    """One run of the script, in which only the first `limit` bytes of the replies arrive."""

    def __init__(self, sample, limit=sys.maxsize):
        pathlib.Path("sample.txt").write_bytes(sample)
        SAVED.unlink(missing_ok=True)
        self.requests = self.replies = b""
        with socket.create_server(("127.0.0.1", 0)) as entrance:
            tunnel = threading.Thread(target=self.relay, args=(entrance, limit), daemon=True)
            tunnel.start()
            script = SCRIPT.replace("7000", str(entrance.getsockname()[1]))
            command = [sys.executable, "-S", "-c", script]
            ended = subprocess.run(command, capture_output=True, timeout=60)
            tunnel.join()

        self.succeeded = ended.returncode == 0
        self.saved = SAVED.read_bytes() if SAVED.exists() else None
        self.token = self.replies.split()[1]

    def relay(self, entrance, limit):
        with entrance.accept()[0] as client, socket.create_connection(SERVER) as server:
            for end in client, server:
                end.setsockopt(socket.IPPROTO_TCP, socket.TCP_NODELAY, 1)

            requests = threading.Thread(target=self.pass_requests, args=(client, server))
            requests.start()
            while piece := server.recv(4096):
                if (left := limit - len(self.replies)) >= 0:
                    client.sendall(piece[:left])
                    if left <= len(piece):
                        client.shutdown(socket.SHUT_WR)
                        limit = -1

                self.replies += piece

            requests.join()

    def pass_requests(self, client, server):
        while piece := client.recv(4096):
            self.requests += piece
            server.sendall(piece)

        server.shutdown(socket.SHUT_WR)

    def resume(self):
        """Returns the reply to RESUME, and frees the session's quota."""
        with socket.create_connection(SERVER) as connection:
            connection.sendall(b"RESUME %s\nFORGET\n" % self.token)
            connection.shutdown(socket.SHUT_WR)
            return connection.makefile("rb").read().removesuffix(b"FORGOTTEN\n")


def statuses(replies):
    """Returns each status in a whole run's replies, and where it ends."""
    found, start = [], replies.index(b"\n") + 1
    while (words := replies[start:].split(b"\n")[0].split()) != [b"FORGOTTEN"]:
        end = replies.index(b"\n", start) + 1 + (int(words[-1]) + 1 if len(words) > 1 else 0)
        found.append((replies[start:end], end))
        start = end

    return found


def check_every_cut(sample):
    """Wherever the replies stop, the script fails, and has acted on just those that were whole."""
    whole = Run(sample)
    submission = b"SUBMIT %d\n%s\n" % (len(sample), sample)
    answers = whole.requests.removeprefix(submission).splitlines(keepends=True)
    for limit in range(len(whole.replies)):
        cut = Run(sample, limit)
        unread = [status for status, end in statuses(whole.replies) if end > limit]
        where = f"after {cut.replies[:limit]}"
        assert not cut.succeeded, where
        assert cut.saved == (None if unread else whole.saved), where
        assert cut.requests == submission + b"".join(answers[: len(answers) - len(unread)]), where
        assert cut.resume() == (unread[0] if unread else b"ERR unknown\n"), where


def check_walkthrough():
    """Runs the commands that follow those which start the server."""
    pathlib.Path("shrink.py").write_text(SCRIPT.replace("7000", str(SERVER[1])))
    commands = "".join(re.findall(r"```sh\n(.*?)```", README, re.DOTALL)[1:])
    printed = subprocess.check_output(["sh", "-ec", commands], timeout=60)
    assert re.fullmatch(rb"SESSION [0-9a-f]{32}\nBUG", printed), printed


def main():
    check_walkthrough()

    sample = b"f(1) the BUG"
    whole = Run(sample)
    assert whole.succeeded and whole.saved == b"BUG" and whole.resume() == b"ERR unknown\n"

    cut = Run(sample, limit=whole.replies.index(b"DONE") + len(b"DONE complete 3\nBU"))
    assert not cut.succeeded and cut.saved is None, f"it saved {cut.saved}"
    assert cut.resume() == b"DONE complete 3\nBUG\n"

    # A part of the second's offers can end in LF, as a whole one does. The third is UNCONFIRMED.
    for sample in sample, b"\n\nBUG\n", b"fine":
        check_every_cut(sample)


command = [os.environ["PROGRAM"], "--listen", "%s:%d" % SERVER]
with subprocess.Popen(command, stdout=subprocess.PIPE) as program:
    try:
        program.stdout.readline()
        main()
    finally:
        program.kill()
