#!/usr/bin/env python3
"""Fills small servers: with drawn mixtures of all that a researcher can add, with a stranger's tables
and with kept rows. Whatever was accepted, volunteers can then withdraw from it.

With --full, one is also filled with thousands of small separable tables. slow/full_size.sh does that.
"""
import random
import sys
from functools import partial

from harness import ALL_USES, LONGEST_TITLE, SavedStudy, Study, at_once, call, fill_with_tables, join
from harness import join_volunteers, repeat, serving, serving_copy, table_of, timed, until_full

TITLES = ["t", LONGEST_TITLE, "t" + "\x01" * 199]  # The last is the longest as JSON.
SMALL_TABLE = table_of(range(1, 31), x=0.5)


def grow(study, rng):
    """Adds items and publications, which a withdrawal has to rewrite or list."""
    title = rng.choice(TITLES)
    sources = study.recordings[: rng.choice([30, len(study.recordings)])]
    base = study.derive(sources, SMALL_TABLE, separable=True)

    def dataset():
        return study.try_derive([base], title=title, separable=True)

    def with_table():
        return (made := dataset()) and study.try_upload(made, SMALL_TABLE)

    def copy():
        return study.try_add("copies", title=title, dataset=base, collaborator="cleo", uses=ALL_USES)

    def publication():
        return study.try_add(f"datasets/{base}/publications", title=title, use="present")

    steps = [(dataset, 3_500), (with_table, 2_000), (copy, 2_000), (publication, 2_000)]
    for step, most in rng.sample(steps, len(steps)):
        until_full(step, most)

    study.log_in_and_withdraw(30, ["analyze", "share"])
    study.try_run(base)


def fill_the_rest(study):
    """These are only the last volunteer's, so no withdrawal below frees any of their memory."""
    tables = [table_of([""] * rows, x=0.5) for rows in [500_000, 20_000]]
    fill_with_tables(study, study.recordings[-1:], tables)


def withdraw_many(study, is_at_once):
    def withdraw(number):
        keeps = [["analyze", "share"], ["analyze"], []][min(number - 1, 2)]
        study.withdraw(number, keeps)

    steps = [partial(withdraw, number) for number in range(1, 21)]
    at_once(steps) if is_at_once else [step() for step in steps]
    assert study.copy in study.log_in_and_withdraw(21)
    study.expect_copy_ended()


def check_mixture(study, memory, seed):
    with serving_copy(study.folder, memory):
        grow(study, random.Random(seed))
        fill_the_rest(study)
        if seed % 2 == 0:
            return withdraw_many(study, is_at_once=True)

    with serving(DATA="data", STET_MEMORY=memory):
        withdraw_many(study, is_at_once=False)


def check_moved_study(study):
    """A study that grew on a larger server only just fits, so nothing more may be added."""
    with serving_copy(study.folder, "1G"):
        until_full(lambda: study.try_derive([study.dataset], title=LONGEST_TITLE), 6_000)

    with serving(DATA="data", STET_MEMORY="128M"):
        fill_the_rest(study)
        withdraw_many(study, is_at_once=False)


def check_filled_by_stranger():
    """A stranger stores all that they can, and a volunteer then withdraws from 500 datasets."""
    rita, otto = join("rita"), join("otto")
    ritas, ottos = Study(rita, [rita], "t" * 200), Study(otto, [otto])
    dataset, ottos_dataset = ritas.derive(ritas.recordings), ottos.derive(ottos.recordings)
    repeat(499, lambda _: ritas.derive([dataset]))
    given = ottos.share(ottos_dataset, rita)
    tables = [table_of([1] * rows, x=0) for rows in [1_000_000, 10_000]]
    fill_with_tables(ottos, [ottos_dataset], tables)

    assert len(timed("withdraw when full", ritas.withdraw, 1, ["analyze"])) == 500
    ritas.call("POST", f"orders/{dataset}/confirmation", {"keeps": ["analyze"]})
    ritas.choose(1, ALL_USES, 507)

    ottos.recall(given)
    for method, path, body in [
        ("DELETE", f"copies/{given}/recall", None),
        ("POST", "copies", {"title": "Zq", "dataset": "missing", "collaborator": "nemo", "uses": []}),
        ("PUT", "datasets/missing/table", tables[0]),
    ]:
        ottos.call(method, path, body, 507)
        call(rita, method, f"{ottos.path}/{path}", body, 404)
    assert call(rita, "GET", f"/copies/{given}")["status"] == "suspended"


def check_many_kept_tables():
    """Small tables fill the memory, and two withdrawals each remove a portion of every one."""
    study = Study(join("rita"), join_volunteers(22), LONGEST_TITLE)
    table = table_of(range(1, len(study.volunteers) + 1))
    dataset = study.derive(study.recordings, table, separable=True)
    fill_with_tables(study, [dataset], [table], separable=True)
    study.withdraw(1)
    study.withdraw(2)
    study.call("DELETE", f"rebuilds/{dataset}")


def check_run_when_full():
    """Kept rows fill the memory. A run is refused, and a withdrawal isn't."""
    study = Study(join("rita"), join_volunteers(3), LONGEST_TITLE)
    dataset = study.derive(study.recordings, table_of([1, 2, 3]), separable=True)
    study.withdraw(1)
    tables = [table_of([2, 3] * rows) for rows in [500_000, 10_000]]
    fill_with_tables(study, study.recordings[1:], tables, separable=True)
    study.run(dataset, 507)
    study.run(study.recordings[0], 404)
    call(study.volunteers[1], "POST", f"{study.path}/rebuilds/{dataset}/run", {}, 404)
    study.withdraw(2)
    study.withdraw(3)


def check_table_too_large():
    """It's refused before it's read, though not before a stranger is, and it uses up no room."""
    study, cleo = Study(join("rita"), join_volunteers(3)), join("cleo")
    small, large = b"participant,x\n1,0.5\n2,0.25\n", table_of([1] * 4_000_000, x=0)
    source = study.derive(study.recordings, small, separable=True)
    study.share(source, cleo, ["analyze"])
    dataset = study.derive([source])
    call(cleo, "PUT", f"{study.path}/datasets/{dataset}/table", large, 404)
    for table in [large, b"q" + large]:
        assert study.upload(dataset, table, 507)["error"] == "memory"
    study.upload(dataset, small)


hundred = SavedStudy(100)
for seed, memory in enumerate(["128M", "128M", "128M", "128M", "192M", "256M"]):
    check_mixture(hundred, memory, seed)
check_moved_study(hundred)

with serving(DATA="crowded", STET_MEMORY="256M"):
    check_filled_by_stranger()

with serving(DATA="kept", STET_MEMORY="256M"):
    check_run_when_full()

with serving(DATA="small", STET_MEMORY="128M"):
    check_table_too_large()

if "--full" in sys.argv:
    with serving(DATA="portions", STET_MEMORY="128M"):
        check_many_kept_tables()
