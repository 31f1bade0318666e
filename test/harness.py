"""What the scripts share: starting the built server, calling it, and setting up a study."""
import contextlib
import http.client
import itertools
import json
import os
import shutil
import subprocess
import time
from concurrent.futures import ThreadPoolExecutor

PROGRAM, PORT = os.environ["PROGRAM"], int(os.environ["PORT"])
ALL_USES = ["analyze", "share", "present"]
LONGEST_TITLE = "\U0001d54f" * 200
ACCOUNTS = {}  # each token's account


def send(token, method, path, body=None, source=None):
    # Binding every connection to an address would use up the machine's ports.
    connection = http.client.HTTPConnection("127.0.0.1", PORT, 120, source and (source, 0))
    headers = {"Authorization": f"Bearer {token}"} if token else {}
    if isinstance(body, dict):
        body, headers["Content-Type"] = json.dumps(body), "application/json"
    connection.request(method, path, body, headers)
    return connection.getresponse()


def call(token, method, path, body=None, status=None, **options):
    response = send(token, method, path, body, **options)
    text = response.read()
    is_expected = response.status == status if status else response.status < 300
    assert is_expected, (path, response.status, text[:300])
    return json.loads(text) if text.startswith(b"{") else text


def timed(label, step, *arguments):
    began = time.monotonic()
    result = step(*arguments)
    print(f"{label}: {time.monotonic() - began:.2f} s", flush=True)
    return result


def every_page(token, path):
    items, cursor = [], ""
    while cursor is not None:
        page = call(token, "GET", f"{path}?limit=200&from={cursor}")
        items, cursor = items + page["items"], page["next"]
    return items


def repeat(count, step):
    with ThreadPoolExecutor(4) as pool:
        return list(pool.map(step, range(count)))


def at_once(steps):
    with ThreadPoolExecutor(len(steps)) as pool:
        return list(pool.map(lambda step: step(), steps))


def join(name, source=None):
    login = {"name": name, "password": "a long password"}
    token = call(None, "POST", "/join", login, source=source)["token"]
    ACCOUNTS[token] = name
    return token


def join_volunteers(count):
    # One address can't sign up so many.
    return repeat(count, lambda at: join(f"v{at}", f"127.0.0.{2 + at % 4}"))


def log_in(token):
    login = {"name": ACCOUNTS[token], "password": "a long password"}
    return call(None, "POST", "/login", login, 200)["token"]


@contextlib.contextmanager
def serving(**settings):
    environment = {**os.environ, **settings}
    with open("log", "a") as log:
        server = subprocess.Popen([PROGRAM], stdout=subprocess.PIPE, stderr=log, env=environment)
    try:
        server.stdout.readline()  # It prints a line once it's listening.
        yield server
    finally:
        server.kill()
        server.wait()


@contextlib.contextmanager
def serving_copy(folder, memory):
    """Serves a copy of this folder, which is kept in "data" until the next call."""
    shutil.rmtree("data", ignore_errors=True)
    shutil.copytree(folder, "data")
    with serving(DATA="data", STET_MEMORY=memory):
        yield


class Study:
    """A study in which each of these volunteers permits every use, and has a recording. They're
    participants 1, 2 and so on. Its items get this `title`, unless they're given one.

    Each step fails unless it gets its usual status, or the one that it's given. One that begins with
    `try_` may get 507 instead, and then returns None.
    """

    def __init__(self, researcher, volunteers, title="t", name_of=lambda at: "Zq"):
        self.researcher, self.volunteers, self.title = researcher, volunteers, title
        self.id = call(researcher, "POST", "/studies", {"title": "Gaze"}, 201)["id"]
        self.path = f"/studies/{self.id}"
        self.recordings = []
        for at, token in enumerate(volunteers):
            number = self.enroll(token, name_of(at))
            self.choose(number, ALL_USES)
            self.recordings.append(self.add("recordings", participant=number))

    def call(self, method, path, body=None, status=None, **options):
        return call(self.researcher, method, f"{self.path}/{path}", body, status, **options)

    def try_call(self, method, path, body, status):
        response = send(self.researcher, method, f"{self.path}/{path}", body)
        text = response.read()
        assert response.status in (status, 507), (path, response.status, text[:300])
        return None if response.status == 507 else json.loads(text or "true")

    def enroll(self, token, name, **options):
        person = {"account": ACCOUNTS[token], "name": name}
        return self.call("POST", "participants", person, 201, **options)["participant"]

    def add(self, what, **fields):
        return self.call("POST", what, {"title": self.title, **fields}, 201)["id"]

    def try_add(self, what, **fields):
        reply = self.try_call("POST", what, {"title": self.title, **fields}, 201)
        return reply and reply["id"]

    def derive(self, sources, table=None, **fields):
        dataset = self.add("datasets", sources=sources, **fields)
        if table:
            self.upload(dataset, table)
        return dataset

    def try_derive(self, sources, **fields):
        return self.try_add("datasets", sources=sources, **fields)

    def upload(self, dataset, table, status=204):
        return self.call("PUT", f"datasets/{dataset}/table", table, status)

    def try_upload(self, dataset, table):
        return self.try_call("PUT", f"datasets/{dataset}/table", table, 204)

    def download(self, dataset):
        return self.call("GET", f"datasets/{dataset}/table?use=analyze", status=200)

    def share(self, dataset, collaborator, uses=()):
        return self.add("copies", dataset=dataset, collaborator=ACCOUNTS[collaborator], uses=uses)

    def recall(self, copy):
        self.call("POST", f"copies/{copy}/recall", status=204)

    def run(self, dataset, status=201):
        return self.call("POST", f"rebuilds/{dataset}/run", {}, status)

    def try_run(self, dataset):
        return self.try_call("POST", f"rebuilds/{dataset}/run", {}, 201)

    def listed(self, what):
        return every_page(self.researcher, f"{self.path}/{what}")

    def choose(self, number, uses, status=200, token=None):
        token = token or self.volunteers[number - 1]
        return call(token, "PUT", f"/consents/{self.id}", {"uses": uses}, status)

    def withdraw(self, number, keeps=(), token=None):
        """Returns the ids of the items that the volunteer's receipt waits for."""
        receipt = self.choose(number, keeps, token=token)["receipt"]
        return {item["id"] for item in receipt["outstanding"]}

    def log_in_and_withdraw(self, number, keeps=()):
        """Logging in needs room too, to hash the password."""
        return self.withdraw(number, keeps, log_in(self.volunteers[number - 1]))


class SavedStudy(Study):
    """A study that's saved in a folder, for many checks to start from. `dataset` is made from all of
    its recordings, and Cleo has its `copy`."""

    def __init__(self, size):
        self.folder = f"study_of_{size}"
        with serving(DATA=self.folder):
            super().__init__(join("rita"), join_volunteers(size))
            self.cleo = join("cleo")
            self.dataset = self.derive(self.recordings, table_of([2], x=0.5))
            self.copy = self.share(self.dataset, self.cleo, ["analyze"])

    def expect_copy_ended(self):
        refusal = call(self.cleo, "GET", f"/copies/{self.copy}/table", status=409)
        assert refusal["error"] == "not_permitted"


def table_of(owners, **columns):
    """A row for each owner, where "" is nobody. Each later column has the same value in every row."""
    header = ",".join(["participant", *columns])
    cells = "".join(f",{value}" for value in columns.values())
    return (f"{header}\n" + "".join(f"{owner}{cells}\n" for owner in owners)).encode()


def until_full(step, most):
    """Repeats a step that returns None when there's no room, and returns the other results."""

    def share_of(worker):
        results = (step() for _ in range(worker, most, 4))
        return list(itertools.takewhile(lambda result: result is not None, results))

    return [result for results in repeat(4, share_of) for result in results]


def fill_with_tables(study, sources, tables, **fields):
    """Adds datasets until there's no room for another. They get the first table until that's refused,
    and then the next, so list the largest first."""
    while dataset := study.try_derive(sources, title="t", **fields):
        if not study.try_upload(dataset, tables[0]) and len(tables) > 1:
            tables = tables[1:]
