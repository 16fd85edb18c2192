#!/usr/bin/env python3
"""Runs README.md's examples on the built server, through a proxy that makes requests fail."""
import contextlib
import http.client
import http.server
import json
import os
import re
import subprocess
import tempfile
import threading
from pathlib import Path

PROGRAM, PORT = os.environ["PROGRAM"], int(os.environ["PORT"])
README = (Path(__file__).resolve().parent.parent / "README.md").read_text()
EXAMPLES = re.findall(r"```sh\n(.*?)```", README, re.DOTALL)

# A reply that's "cut" ends at a line halfway through. One that's "cut unseen" also has no length,
# as from an old proxy, so that curl takes it for whole.
FAULTS = ["refused", "dropped", "cut", "cut unseen"]


def send(method, path, body, headers):
    with contextlib.closing(http.client.HTTPConnection("127.0.0.1", PORT)) as server:
        server.request(method, path, body, headers)
        reply = server.getresponse()
        return reply.status, reply.read()


class Proxy(http.server.BaseHTTPRequestHandler):
    def do_POST(self):
        run = self.server.run
        fault = run.fault if len(run.paths) == run.fault_at else None
        run.paths.append(self.path)
        run.token = self.headers["Authorization"] or run.token
        sent = self.rfile.read(int(self.headers["Content-Length"] or 0))
        if fault == "dropped":
            return
        if fault == "refused":
            status, body = 409, b'{"error":"conflict","message":"The proxy refused it."}'
        else:
            status, body = send(self.command, self.path, sent, self.headers)

        run.replies.append(body.decode())
        self.send_response(status)
        if fault != "cut unseen":
            self.send_header("Content-Length", len(body))
        self.end_headers()
        if fault in ("cut", "cut unseen"):
            half = body[: len(body) // 2]
            body = half[: half.rfind(b"\n") + 1] or half
        self.wfile.write(body)

    do_GET = do_POST

    def log_message(self, *_):
        pass


class Run:
    """Runs a script on a new server, where the request numbered `fault_at` meets `fault`."""

    def __init__(self, script, fault=None, fault_at=None):
        self.fault, self.fault_at = fault, fault_at
        self.paths, self.replies, self.token = [], [], ""
        with contextlib.ExitStack() as stack:
            folder = stack.enter_context(tempfile.TemporaryDirectory(dir="."))
            server = stack.enter_context(subprocess.Popen(
                [PROGRAM], cwd=folder, stdout=subprocess.PIPE, stderr=subprocess.DEVNULL,
            ))
            stack.callback(server.kill)
            assert server.stdout.readline(), "the server didn't start"

            proxy = stack.enter_context(http.server.HTTPServer(("127.0.0.1", 0), Proxy))
            proxy.run = self
            threading.Thread(target=proxy.serve_forever, args=[0.01]).start()
            stack.callback(proxy.shutdown)

            script = script.replace(":8080", f":{proxy.server_port}")
            self.shell = subprocess.run(
                ["sh", "-c", script], cwd=folder, capture_output=True, text=True, timeout=120,
            )
            self.files = {file.name: file.read_text() for file in Path(folder).glob("flash*")}
            _, bench = send("GET", "/benches/rig-1", None, {"Authorization": self.token})
            self.bench = json.loads(bench)


def is_fetch(path):
    return "/flash/file" in path


def test_the_examples_work_as_shown():
    for count, image, unsure in [(1, "winter", []), (2, "frost", []), (3, "frost", ["0x1e0000"])]:
        run = Run("".join(EXAMPLES[:count]))
        assert run.shell.returncode == 0, run.shell
        assert run.bench["image"] == image and run.bench["unsure"] == unsure, run.bench
        assert run.bench["flashing"] is None, run.bench


def test_a_failed_fetch_leaves_no_file_and_isnt_confirmed():
    steps = EXAMPLES[1][re.search(r"^.*rig-1", EXAMPLES[1], re.MULTILINE).start():]
    script = EXAMPLES[0] + EXAMPLES[1] + "echo again >&2\n" + steps.replace("frost", "winter")
    sound = Run(script)
    assert sound.bench["image"] == "winter" and ":200000000103FF" in sound.files["flash.hex"]

    fetch = max(i for i, path in enumerate(sound.paths) if is_fetch(path))
    for fault in FAULTS:
        run = Run(script, fault, fetch)
        assert run.bench["image"] == "frost", (fault, run.bench)
        assert run.bench["flashing"]["image"] == "winter", (fault, run.bench)
        assert not run.files, (fault, list(run.files))
        assert run.shell.returncode != 0, (fault, run.shell)
        assert run.shell.stderr.split("again\n")[1], (fault, run.shell)


def with_flasher(script, command):
    """Puts a flasher of ours in place of the examples' stand-in."""
    script, count = re.subn(r"(?m)^flasher\(\) \{.*\}$", f"flasher() {{ {command}; }}", script)
    assert count == 1, "the examples have no flasher"
    return script


def test_only_a_flash_that_was_fetched_is_confirmed():
    run = Run("".join(EXAMPLES))
    for earlier, path in zip(run.paths, run.paths[1:]):
        assert is_fetch(earlier) or not path.endswith("/confirm"), run.paths


def test_nothing_is_written_or_confirmed_once_any_request_has_failed():
    first = 0
    for count in range(1, len(EXAMPLES) + 1):
        script = with_flasher("".join(EXAMPLES[:count]), 'cat "$1" >> flashed')
        sound = Run(script)
        for at in range(first, len(sound.paths)):
            if "conflicting_pieces" in sound.replies[at]:
                continue  # The example shows this one being refused.

            fetched = "".join(sound.replies[i] for i in range(at) if is_fetch(sound.paths[i]))
            for fault in FAULTS if is_fetch(sound.paths[at]) else ["refused", "cut"]:
                run = Run(script, fault, at)
                case = (sound.paths[at], fault, run.shell)
                assert run.files.get("flashed", "") == fetched, case
                assert not any(path.endswith("/confirm") for path in run.paths[at + 1:]), case
                assert run.shell.returncode != 0 and run.shell.stderr, case
                if "/flash" in sound.paths[at] and any(map(is_fetch, sound.paths[at:])):
                    assert set(run.files) <= {"flashed"}, case
        first = len(sound.paths)


def test_nothing_is_confirmed_if_the_flasher_fails():
    run = Run(with_flasher(EXAMPLES[0] + EXAMPLES[1], "false"))
    assert run.bench["image"] == "summer" and run.bench["unsure"] == ["0x1e0000"], run.bench
    assert run.shell.returncode != 0 and run.shell.stderr, run.shell


test_the_examples_work_as_shown()
test_only_a_flash_that_was_fetched_is_confirmed()
test_nothing_is_written_or_confirmed_once_any_request_has_failed()
test_nothing_is_confirmed_if_the_flasher_fails()
test_a_failed_fetch_leaves_no_file_and_isnt_confirmed()
