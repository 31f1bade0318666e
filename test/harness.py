"""What the scripts share: starting the built server, and calling it."""
import contextlib
import http.client
import json
import os
import subprocess
import time
from concurrent.futures import ThreadPoolExecutor

PROGRAM, PORT = os.environ["PROGRAM"], int(os.environ["PORT"])
ALL_USES = ["analyze", "share", "present"]
ACCOUNTS = {}  # each token's account


def send(token, method, path, body=None, source=None):
    # Binding every connection to an address would use up the machine's ports.
    connection = http.client.HTTPConnection("127.0.0.1", PORT, 120, source and (source, 0))
    headers = {"Authorization": f"Bearer {token}"} if token else {}
    if isinstance(body, dict):
        body, headers["Content-Type"] = json.dumps(body), "application/json"
    connection.request(method, path, body, headers)
    return connection.getresponse()


def call(token, method, path, body=None, status=None, **options):
    response = send(token, method, path, body, **options)
    text = response.read()
    is_expected = response.status == status if status else response.status < 300
    assert is_expected, (path, response.status, text[:300])
    return json.loads(text) if text.startswith(b"{") else text


def timed(label, *arguments):
    began = time.monotonic()
    result = call(*arguments)
    print(f"{label}: {time.monotonic() - began:.2f} s", flush=True)
    return result


def repeat(count, step):
    with ThreadPoolExecutor(4) as pool:
        return list(pool.map(step, range(count)))


def join(name, source=None):
    login = {"name": name, "password": "a long password"}
    token = call(None, "POST", "/join", login, source=source)["token"]
    ACCOUNTS[token] = name
    return token


def join_volunteers(count):
    return repeat(count, lambda at: join(f"v{at}", f"127.0.0.{2 + at % 4}"))


@contextlib.contextmanager
def serving(**settings):
    environment = {**os.environ, **settings}
    with open("log", "a") as log:
        server = subprocess.Popen([PROGRAM], stdout=subprocess.PIPE, stderr=log, env=environment)
    try:
        server.stdout.readline()  # It prints a line once it's listening.
        yield
    finally:
        server.kill()
        server.wait()
