"""Starts and calls the built server, for the scripts in this folder."""
import contextlib
import json
import os
import subprocess
import time
import urllib.error
import urllib.request
import uuid

ADMIN = uuid.uuid4().hex
PORTS = [int(os.environ["PORT"]), int(os.environ["PORT"]) + 1]


def call(token, method, path, body=None, copy=0, statuses=(200, 201, 204)):
    request = urllib.request.Request(
        f"http://127.0.0.1:{PORTS[copy]}{path}",
        method=method,
        data=None if body is None else json.dumps(body).encode(),
        headers={
            "authorization": f"Bearer {token}",
            "content-type": "application/json",
            "idempotency-key": uuid.uuid4().hex,
        },
    )
    try:
        response = urllib.request.urlopen(request, timeout=60)
    except urllib.error.HTTPError as refusal:
        response = refusal
    text = response.read()
    assert response.status in statuses, (method, path, response.status, text)
    return json.loads(text) if text else None


def wait_until_up(port):
    for _ in range(3000):
        try:
            return urllib.request.urlopen(f"http://127.0.0.1:{port}/healthz", timeout=5)
        except OSError:
            time.sleep(0.02)
    raise TimeoutError("the server didn't start")


def open_depot(depot):
    """Returns a function that calls a path in the new depot, as its buyer."""
    call(ADMIN, "POST", "/depots", {"id": depot, "name": "é" * 200})
    account = call(ADMIN, "POST", "/accounts", {"name": depot, "role": "member"})["id"]
    call(ADMIN, "PUT", f"/depots/{depot}/workers/{account}", {"job": "buyer"})
    token = call(ADMIN, "POST", f"/accounts/{account}/token")["token"]
    return lambda method, path, *rest, **options: call(
        token, method, f"/depots/{depot}{path}", *rest, **options
    )


@contextlib.contextmanager
def running(copies=1):
    servers = []
    try:
        for port in PORTS[:copies]:
            settings = {**os.environ, "PORT": str(port), "ADMIN_TOKEN": ADMIN}
            with open(f"server-{port}.log", "a") as log:
                servers.append(subprocess.Popen([os.environ["PROGRAM"]], env=settings, stdout=log, stderr=log))
        for port in PORTS[:copies]:
            wait_until_up(port)
        yield
    finally:
        for server in servers:
            server.terminate()
            server.wait()
