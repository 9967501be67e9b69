"""Starts the built program for a script, and calls it."""
import contextlib
import csv
import io
import json
import os
import subprocess
import time
import urllib.error
import urllib.request

TOKEN = "the-admin-token-for-scripts"
URL = os.environ["URL"]


def call(method, path, body=None, token=TOKEN, key=None):
    """Sends text as CSV and anything else as JSON. Returns the status and the decoded reply."""
    kind = "text/csv" if isinstance(body, str) else "application/json"
    data = None if body is None else (body if isinstance(body, str) else json.dumps(body)).encode()
    headers = {"Authorization": f"Bearer {token}", "Content-Type": kind}
    if key:
        headers["Idempotency-Key"] = key
    try:
        reply = urllib.request.urlopen(urllib.request.Request(URL + path, data, headers, method=method))
    except urllib.error.HTTPError as refusal:
        reply = refusal
    return reply.status, json.loads(reply.read() or "null")


def load(path, header, rows):
    lines = [",".join("" if cell is None else str(cell) for cell in row) for row in rows]
    reply = call("POST", path, "\n".join([header] + lines))
    assert reply == (200, {"rows": len(lines)}), (path, reply)


def review(month):
    reply = call("POST", "/reviews", {"month": month})
    assert reply[0] == 201, reply


def new_user(role):
    """Returns the token."""
    account = call("POST", "/accounts", {"name": "Lee", "role": role})[1]
    return call("POST", f"/accounts/{account['id']}/token")[1]["token"]


def approved_override(lead, **fields):
    status, asked = call("POST", "/overrides", {"reason": "A contract", **fields})
    assert status == 201, asked
    reply = call("POST", f"/overrides/{asked['id']}/approve", token=lead)
    assert reply[0] == 200, reply


def every_item(path):
    items, after = [], ""
    while after is not None:
        status, page = call("GET", f"{path}?after={after}")
        assert status == 200, page
        items += page["items"]
        after = page.get("next")
    return items


def open_csv(path):
    """Returns the rows, which are only downloaded as they're read."""
    request = urllib.request.Request(URL + path, headers={"Authorization": f"Bearer {TOKEN}"})
    return csv.DictReader(io.TextIOWrapper(urllib.request.urlopen(request), "utf-8", newline=""))


@contextlib.contextmanager
def running():
    server = subprocess.Popen([os.environ["PROGRAM"]], env={**os.environ, "ADMIN_TOKEN": TOKEN})
    try:
        deadline = time.monotonic() + 60
        while True:
            try:
                urllib.request.urlopen(URL + "/healthz")
                break
            except OSError:
                assert server.poll() is None and time.monotonic() < deadline, "it didn't start"
                time.sleep(0.1)
        yield server
    finally:
        server.terminate()
        server.wait()
