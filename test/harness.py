"""What the scripts share: starting the built server, and calling it."""
import contextlib
import http.client
import itertools
import json
import os
import shutil
import subprocess
import time
from concurrent.futures import ThreadPoolExecutor

PROGRAM, PORT = os.environ["PROGRAM"], int(os.environ["PORT"])
ALL_USES = ["analyze", "share", "present"]
ACCOUNTS = {}  # each token's account


def send(token, method, path, body=None, source=None):
    # Binding every connection to an address would use up the machine's ports.
    connection = http.client.HTTPConnection("127.0.0.1", PORT, 120, source and (source, 0))
    headers = {"Authorization": f"Bearer {token}"} if token else {}
    if isinstance(body, dict):
        body, headers["Content-Type"] = json.dumps(body), "application/json"
    connection.request(method, path, body, headers)
    return connection.getresponse()


def call(token, method, path, body=None, status=None, **options):
    response = send(token, method, path, body, **options)
    text = response.read()
    is_expected = response.status == status if status else response.status < 300
    assert is_expected, (path, response.status, text[:300])
    return json.loads(text) if text.startswith(b"{") else text


def timed(label, *arguments):
    began = time.monotonic()
    result = call(*arguments)
    print(f"{label}: {time.monotonic() - began:.2f} s", flush=True)
    return result


def every_page(token, path):
    items, cursor = [], ""
    while cursor is not None:
        page = call(token, "GET", f"{path}?limit=200&from={cursor}")
        items, cursor = items + page["items"], page["next"]
    return items


def repeat(count, step):
    with ThreadPoolExecutor(4) as pool:
        return list(pool.map(step, range(count)))


def join(name, source=None):
    login = {"name": name, "password": "a long password"}
    token = call(None, "POST", "/join", login, source=source)["token"]
    ACCOUNTS[token] = name
    return token


def join_volunteers(count):
    return repeat(count, lambda at: join(f"v{at}", f"127.0.0.{2 + at % 4}"))


@contextlib.contextmanager
def serving(**settings):
    environment = {**os.environ, **settings}
    with open("log", "a") as log:
        server = subprocess.Popen([PROGRAM], stdout=subprocess.PIPE, stderr=log, env=environment)
    try:
        server.stdout.readline()  # It prints a line once it's listening.
        yield server
    finally:
        server.kill()
        server.wait()


def at_once(steps):
    with ThreadPoolExecutor(len(steps)) as pool:
        return list(pool.map(lambda step: step(), steps))


def log_in(token):
    login = {"name": ACCOUNTS[token], "password": "a long password"}
    return call(None, "POST", "/login", login, 200)["token"]


class Study:
    """Each volunteer permits every use and has a recording. `dataset` is made from all of those,
    and Cleo has its `copy`. It's saved in `folder`, for many checks to start from."""

    def __init__(self, size):
        self.folder = f"study_of_{size}"
        with serving(DATA=self.folder):
            self.rita, self.cleo = join("rita"), join("cleo")
            self.volunteers = join_volunteers(size)
            self.id = call(self.rita, "POST", "/studies", {"title": "t"})["id"]
            self.recordings = []
            for number, token in enumerate(self.volunteers, 1):
                self.call("POST", "participants", {"account": ACCOUNTS[token], "name": "Zq"})
                call(token, "PUT", f"/consents/{self.id}", {"uses": ALL_USES})
                self.recordings.append(self.add("recordings", participant=number))
            self.dataset = self.add("datasets", sources=self.recordings)
            assert self.upload(self.dataset, b"participant,x\n2,0.5\n")
            self.copy = self.share(self.dataset)

    def call(self, method, path, body=None, status=None):
        return call(self.rita, method, f"/studies/{self.id}/{path}", body, status)

    def offer(self, method, path, body):
        """Sends something that adds data. Returns the reply, or None if there was no room."""
        response = send(self.rita, method, f"/studies/{self.id}/{path}", body)
        text = response.read()
        assert response.status in (201, 204, 507), (path, response.status, text[:300])
        return None if response.status == 507 else json.loads(text or "true")

    def add(self, what, **fields):
        reply = self.offer("POST", what, {"title": "t", **fields})
        return reply and reply["id"]

    def share(self, dataset):
        return self.add("copies", dataset=dataset, collaborator="cleo", uses=["analyze"])

    def upload(self, dataset, table):
        return self.offer("PUT", f"datasets/{dataset}/table", table)

    def run(self, dataset):
        return self.offer("POST", f"rebuilds/{dataset}/run", {})

    def listed(self, what):
        return [item["id"] for item in every_page(self.rita, f"/studies/{self.id}/{what}")]

    def withdraw(self, number, keeps=()):
        """The volunteer logs in and withdraws. Returns the ids that their receipt waits for."""
        token = log_in(self.volunteers[number - 1])
        receipt = call(token, "PUT", f"/consents/{self.id}", {"uses": keeps}, 200)["receipt"]
        return {item["id"] for item in receipt["outstanding"]}

    def expect_copy_ended(self):
        refusal = call(self.cleo, "GET", f"/copies/{self.copy}/table", status=409)
        assert refusal["error"] == "not_permitted"


class SeparableStudy:
    """A study in which each of these volunteers permits every use, and has a recording."""

    def __init__(self, researcher, volunteers):
        self.researcher, self.volunteers, self.recordings = researcher, volunteers, []
        self.id = call(researcher, "POST", "/studies", {"title": "Gaze"})["id"]
        self.path = f"/studies/{self.id}"
        for number, token in enumerate(volunteers, 1):
            self.call("POST", "participants", {"account": ACCOUNTS[token], "name": "Zq"})
            call(token, "PUT", f"/consents/{self.id}", {"uses": ALL_USES})
            self.recordings.append(self.add("recordings", participant=number))

    def call(self, method, path, body=None, status=None):
        return call(self.researcher, method, f"{self.path}/{path}", body, status)

    def add(self, what, **fields):
        return self.call("POST", what, {"title": "\U0001d54f" * 200, **fields}, 201)["id"]

    def add_separable(self, sources=None):
        return self.add("datasets", sources=sources or self.recordings, separable=True)

    def derive(self, table, sources=None, status=204):
        dataset = self.add_separable(sources)
        self.call("PUT", f"datasets/{dataset}/table", table, status)
        return dataset

    def share(self, dataset):
        return self.add("copies", dataset=dataset, collaborator=ACCOUNTS[self.researcher], uses=[])

    def withdraw(self, number):
        token = self.volunteers[number - 1]
        timed("withdraw from kept rows", token, "PUT", f"/consents/{self.id}", {"uses": []})

    def run(self, dataset, status=201):
        path = f"{self.path}/rebuilds/{dataset}/run"
        return timed(f"run ({status})", self.researcher, "POST", path, {}, status)

    def items(self):
        return every_page(self.researcher, f"{self.path}/items")

    def table(self, dataset):
        return self.call("GET", f"datasets/{dataset}/table?use=analyze")


def table_of(owners):
    return ("participant\n" + "".join(f"{owner}\n" for owner in owners)).encode()


@contextlib.contextmanager
def serving_copy(folder, memory):
    """Serves a copy of this folder, which is kept in "data" until the next call."""
    shutil.rmtree("data", ignore_errors=True)
    shutil.copytree(folder, "data")
    with serving(DATA="data", STET_MEMORY=memory):
        yield


def until_full(step, most):
    """Repeats a step that returns None when there's no room, and returns the other results."""

    def share_of(worker):
        results = (step() for _ in range(worker, most, 4))
        return list(itertools.takewhile(lambda result: result is not None, results))

    return [result for results in repeat(4, share_of) for result in results]
