#!/usr/bin/env python3
"""Fills small servers with drawn mixtures of all that a researcher can add. Whatever was accepted,
volunteers can then withdraw from it, one after another or all at once."""
import random
from functools import partial

from harness import ALL_USES, LONGEST_TITLE, SavedStudy, at_once, fill_with_tables, serving
from harness import serving_copy, table_of, until_full

TITLES = ["t", LONGEST_TITLE, "t" + "\x01" * 199]  # The last is the longest as JSON.
SMALL_TABLE = table_of(range(1, 31), x=0.5)


def grow(study, rng):
    """Adds items and publications, which a withdrawal has to rewrite or list."""
    title = rng.choice(TITLES)
    sources = study.recordings[: rng.choice([30, len(study.recordings)])]
    base = study.derive(sources, SMALL_TABLE, separable=True)

    def dataset():
        return study.try_derive([base], title=title, separable=True)

    def with_table():
        return (made := dataset()) and study.try_upload(made, SMALL_TABLE)

    def copy():
        return study.try_add("copies", title=title, dataset=base, collaborator="cleo", uses=ALL_USES)

    def publication():
        return study.try_add(f"datasets/{base}/publications", title=title, use="present")

    steps = [(dataset, 3_500), (with_table, 2_000), (copy, 2_000), (publication, 2_000)]
    for step, most in rng.sample(steps, len(steps)):
        until_full(step, most)

    study.log_in_and_withdraw(30, ["analyze", "share"])
    study.try_run(base)


def fill_the_rest(study):
    """These tables are only the last volunteer's, so no withdrawal below frees any of their memory."""
    tables = [table_of([""] * rows, x=0.5) for rows in [500_000, 20_000]]
    fill_with_tables(study, study.recordings[-1:], tables)


def withdraw_many(study, is_at_once):
    def withdraw(number):
        keeps = [["analyze", "share"], ["analyze"], []][min(number - 1, 2)]
        study.withdraw(number, keeps)

    steps = [partial(withdraw, number) for number in range(1, 21)]
    at_once(steps) if is_at_once else [step() for step in steps]
    assert study.copy in study.log_in_and_withdraw(21)
    study.expect_copy_ended()


def check_mixture(study, memory, seed):
    with serving_copy(study.folder, memory):
        grow(study, random.Random(seed))
        fill_the_rest(study)
        if seed % 2 == 0:
            return withdraw_many(study, is_at_once=True)

    with serving(DATA="data", STET_MEMORY=memory):
        withdraw_many(study, is_at_once=False)


def check_moved_study(study):
    """A study that grew on a larger server only just fits, so nothing more may be added."""
    with serving_copy(study.folder, "1G"):
        until_full(lambda: study.try_derive([study.dataset], title=TITLES[1]), 6_000)

    with serving(DATA="data", STET_MEMORY="128M"):
        fill_the_rest(study)
        withdraw_many(study, is_at_once=False)


hundred = SavedStudy(100)
for seed, memory in enumerate(["128M", "128M", "128M", "128M", "192M", "256M"]):
    check_mixture(hundred, memory, seed)
check_moved_study(hundred)
