#!/usr/bin/env python3
"""Runs README.md's examples on the built server, through a proxy that makes requests fail."""
import contextlib
import http.client
import http.server
import json
import os
import re
import subprocess
import tempfile
import threading
from pathlib import Path

PROGRAM, PORT = os.environ["PROGRAM"], int(os.environ["PORT"])
README = (Path(__file__).resolve().parent.parent / "README.md").read_text()
EXAMPLES = re.findall(r"```sh\n(.*?)```", README, re.DOTALL)

# A reply that's "cut" ends at a line halfway through. One that's "cut unseen" also has no length,
# as from an old proxy, so that curl takes it for whole.
FAULTS = ["refused", "dropped", "cut", "cut unseen"]


def send(method, path, body, headers):
    with contextlib.closing(http.client.HTTPConnection("127.0.0.1", PORT)) as server:
        server.request(method, path, body, headers)
        reply = server.getresponse()
        return reply.status, reply.read()


class Proxy(http.server.BaseHTTPRequestHandler):
    def do_POST(self):
        run = self.server.run
        fault = run.fault if len(run.paths) == run.fault_at else None
        run.paths.append(self.path)
        run.token = self.headers["Authorization"] or run.token
        sent = self.rfile.read(int(self.headers["Content-Length"] or 0))
        if fault == "dropped":
            return
        if fault == "refused":
            status, body = 409, b'{"error":"conflict","message":"The proxy refused it."}'
        else:
            status, body = send(self.command, self.path, sent, self.headers)

        self.send_response(status)
        if fault != "cut unseen":
            self.send_header("Content-Length", len(body))
        self.end_headers()
        if fault in ("cut", "cut unseen"):
            half = body[: len(body) // 2]
            body = half[: half.rfind(b"\n") + 1] or half
        self.wfile.write(body)

    do_GET = do_POST

    def log_message(self, *_):
        pass


class Run:
    """Runs a script on a new server, where the request numbered `fault_at` meets `fault`."""

    def __init__(self, script, fault=None, fault_at=None):
        self.fault, self.fault_at, self.paths, self.token = fault, fault_at, [], ""
        with contextlib.ExitStack() as stack:
            folder = stack.enter_context(tempfile.TemporaryDirectory(dir="."))
            server = stack.enter_context(subprocess.Popen(
                [PROGRAM], cwd=folder, stdout=subprocess.PIPE, stderr=subprocess.DEVNULL,
            ))
            stack.callback(server.kill)
            assert server.stdout.readline(), "the server didn't start"

            proxy = stack.enter_context(http.server.HTTPServer(("127.0.0.1", 0), Proxy))
            proxy.run = self
            threading.Thread(target=proxy.serve_forever, args=[0.01]).start()
            stack.callback(proxy.shutdown)

            script = script.replace(":8080", f":{proxy.server_port}")
            self.shell = subprocess.run(
                ["sh", "-c", script], cwd=folder, capture_output=True, text=True, timeout=120,
            )
            self.files = {file.name: file.read_text() for file in Path(folder).glob("flash*")}
            _, bench = send("GET", "/benches/rig-1", None, {"Authorization": self.token})
            self.bench = json.loads(bench)


def test_the_examples_work_as_shown():
    for count, image, unsure in [(1, "winter", []), (2, "frost", []), (3, "frost", ["0x1e0000"])]:
        run = Run("".join(EXAMPLES[:count]))
        assert run.shell.returncode == 0, run.shell
        assert run.bench["image"] == image and run.bench["unsure"] == unsure, run.bench
        assert run.bench["flashing"] is None, run.bench


def test_a_failed_fetch_leaves_no_file_and_isnt_confirmed():
    steps = EXAMPLES[1][re.search(r"^.*rig-1", EXAMPLES[1], re.MULTILINE).start():]
    script = EXAMPLES[0] + EXAMPLES[1] + "echo again >&2\n" + steps.replace("frost", "winter")
    sound = Run(script)
    assert sound.bench["image"] == "winter" and ":200000000103FF" in sound.files["flash.hex"]

    fetch = max(i for i, path in enumerate(sound.paths) if "/flash/file" in path)
    for fault in FAULTS:
        run = Run(script, fault, fetch)
        assert run.bench["image"] == "frost", (fault, run.bench)
        assert run.bench["flashing"]["image"] == "winter", (fault, run.bench)
        assert not run.files, (fault, list(run.files))
        assert run.shell.returncode != 0, (fault, run.shell)
        assert run.shell.stderr.split("again\n")[1], (fault, run.shell)


test_the_examples_work_as_shown()
test_a_failed_fetch_leaves_no_file_and_isnt_confirmed()
