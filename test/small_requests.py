#!/usr/bin/env python3
"""Sends small requests after the largest tables and runs. Each gets its usual reply, though the
store is compacting its files by then, and has every write do some of that.

A fast machine hides a limit that's too tight. So with --full the server is slowed down, and there
are more checks. That takes minutes, so slow/small_requests.sh does it.
"""
import contextlib
import itertools
import random
import subprocess
import sys
import tempfile
from functools import partial

from harness import ALL_USES, LONGEST_TITLE, Study, at_once, call, join, join_volunteers, log_in
from harness import repeat, serving, table_of

IS_FULL = "--full" in sys.argv

# The shortest rows are the most work to save.
TWO_IN_TURN = table_of([1] + [2, 3] * 4_194_300)
NINE_IN_TURN = table_of([10] + [1, 2, 3, 4, 5, 6, 7, 8, 9, 9, 9] * 762_600)


@contextlib.contextmanager
def fresh_server():
    """The time that perf takes for its samples counts as the server's, which makes that about twice
    as slow."""
    with tempfile.TemporaryDirectory(dir=".") as folder, serving(DATA=folder) as server:
        command = f"perf record -q -e cpu-clock -c 20000 -g -o /dev/null -p {server.pid}".split()
        samplers = [subprocess.Popen(command) for _ in range(3 if IS_FULL else 0)]
        yield
        assert all(sampler.poll() is None for sampler in samplers), "perf didn't slow the server"

    for sampler in samplers:
        sampler.wait()  # It ends with the server.


def upload_and_run_largest(rita, volunteers):
    three = Study(rita, volunteers[:3], LONGEST_TITLE)
    thousand = Study(rita, volunteers, LONGEST_TITLE)
    datasets = [three.derive(three.recordings, TWO_IN_TURN, separable=True) for _ in range(16)]
    for number in [1, 2]:
        three.withdraw(number)
        three.run(datasets[number - 1])

    dataset = thousand.derive(thousand.recordings, NINE_IN_TURN, separable=True)
    copies = repeat(4_500, lambda _: thousand.share(dataset, rita))
    thousand.withdraw(10)
    for recalled in copies[:2]:
        thousand.recall(recalled)
    assert len(thousand.run(dataset)["copies"]) == 4_498


def check_recordings_elsewhere():
    rita, volunteers = join("rita"), join_volunteers(1_000)
    study = Study(rita, volunteers[:3], LONGEST_TITLE)
    upload_and_run_largest(rita, volunteers)
    repeat(999, lambda _: study.add("recordings", participant=3))
    assert len(study.listed("items")) == 1_002


def check_recalls_elsewhere():
    rita, cleo, volunteers = join("rita"), join("cleo"), join_volunteers(1_000)
    study = Study(rita, volunteers[:3], LONGEST_TITLE)
    dataset = study.derive(study.recordings)
    given = repeat(999, lambda _: study.share(dataset, cleo))
    upload_and_run_largest(rita, volunteers)

    def take_back(at):
        study.recall(given[at])
        call(cleo, "POST", f"/copies/{given[at]}/deletion", status=204)

    repeat(999, take_back)
    assert [it["status"] for it in study.listed("items") if it["kind"] == "copy"] == ["deleted"] * 999


def check_datasets_between_uploads():
    study = Study(join("rita"), join_volunteers(3), LONGEST_TITLE)
    for _ in range(16):
        study.derive(study.recordings, TWO_IN_TURN, separable=True)
    last = study.derive(study.recordings, separable=True)
    assert study.upload(last, TWO_IN_TURN, 409)["error"] == "over_quota"


def check_recordings_between_runs():
    study = Study(join("rita"), join_volunteers(3), LONGEST_TITLE)
    datasets = [study.derive(study.recordings, TWO_IN_TURN, separable=True) for _ in range(15)]
    study.withdraw(1)
    for dataset in datasets:
        study.run(dataset)
        repeat(500, lambda _: study.add("recordings", participant=3))


def small_study(name):
    """Uses every route that saves something, and some that read. Each step sends one request, so
    this can't begin with a `Study`."""
    yield (rita := join(name))
    yield (vera := join(f"{name}-vera"))
    yield (study := call(rita, "POST", "/studies", {"title": "t"}, 201)["id"])

    def manage(method, path, body=None, status=204):
        return call(rita, method, f"/studies/{study}/{path}", body, status)

    def add(what, **fields):
        return manage("POST", what, {"title": "t", **fields}, 201)["id"]

    yield manage("POST", "participants", {"account": f"{name}-vera", "name": "Zq"}, 201)
    yield call(vera, "PUT", f"/consents/{study}", {"uses": ALL_USES}, 200)
    yield (recording := add("recordings", participant=1))
    yield (dataset := add("datasets", sources=[recording]))
    yield manage("PUT", f"datasets/{dataset}/table", table_of([1]))
    yield add(f"datasets/{dataset}/publications", use="present")
    yield (given := add("copies", dataset=dataset, collaborator=name, uses=["present"]))
    yield call(rita, "GET", f"/copies/{given}/table", status=200)
    yield call(rita, "POST", f"/copies/{given}/publications", {"title": "t", "use": "present"}, 201)
    yield manage("POST", f"copies/{given}/recall")
    yield manage("DELETE", f"copies/{given}/recall")
    yield manage("POST", "withdrawals", {"participant": 1, "withdraws": ["present"]}, 201)
    yield call(rita, "POST", f"/copies/{given}/deletion", status=204)
    yield manage("POST", f"orders/{dataset}/confirmation", {"keeps": ["analyze", "share"]})
    yield call(vera, "PUT", f"/consents/{study}", {"uses": ALL_USES}, 200)
    yield manage("POST", f"rebuilds/{dataset}/run", {}, 422)
    yield manage("DELETE", f"rebuilds/{dataset}")
    yield manage("GET", "items", status=200)
    yield call(vera, "POST", "/logout", status=204)
    yield log_in(vera)


def one_study_after_another(person):
    for number in itertools.count():
        yield from small_study(f"rita{person}-{number}")


def check_drawn_requests(seed):
    """After each of a stranger's large requests, one or two other people send their next small one.
    More would soon finish the store's work, and those who came later would have none to do."""
    rng, people = random.Random(seed), [one_study_after_another(at) for at in range(4)]
    for at, person in enumerate(people):  # They begin at different steps.
        for _ in range(6 * at + rng.randrange(6)):
            next(person)

    def send_small_requests():
        at_once([partial(next, person) for person in rng.sample(people, rng.randint(1, 2))])

    study = Study(join("otto"), join_volunteers(10), LONGEST_TITLE)
    count = 15 if IS_FULL else 7
    datasets = [study.derive(study.recordings, separable=True) for _ in range(count)]
    for dataset in datasets:
        study.upload(dataset, rng.choice([TWO_IN_TURN, NINE_IN_TURN]))
        send_small_requests()

    study.withdraw(10)
    send_small_requests()
    for dataset in datasets:
        study.run(dataset)
        send_small_requests()


checks = [partial(check_drawn_requests, seed) for seed in range(3 if IS_FULL else 1)]
checks.append(check_datasets_between_uploads)
if IS_FULL:
    checks += [check_recordings_elsewhere, check_recalls_elsewhere, check_recordings_between_runs]

for check in checks:
    with fresh_server():
        check()
