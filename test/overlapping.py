#!/usr/bin/env python3
"""Sends a small server many requests that add data, all at once. Each is accepted or gets 507, and
there's still room to log in, withdraw, recall and confirm."""
import random
import time
from functools import partial

from harness import SavedStudy, at_once, call, repeat, send, serving, serving_copy, table_of


def gaze_table(rows_each):
    return table_of(sorted([*range(1, 101)] * rows_each), x=0.123456, y=0.65432)


def check_runs(study, restarts):
    def check_withdrawal():
        assert len(study.log_in_and_withdraw(2)) > 4_000
        study.expect_copy_ended()

    with serving_copy(study.folder, "512M"):
        repeat(4_000, lambda _: study.derive([study.dataset]))
        datasets, table = [], gaze_table(1_000)
        for _ in range(49):
            dataset = study.try_derive(study.recordings, separable=True)
            if not (dataset and study.try_upload(dataset, table)):
                break
            datasets.append(dataset)

        study.log_in_and_withdraw(1, ["analyze", "share"])
        replies = at_once([partial(study.try_run, dataset) for dataset in datasets])
        print(f"{sum(map(bool, replies))} of {len(datasets)} runs were accepted", flush=True)
        assert any(replies)
        still_listed = {rebuild["id"] for rebuild in study.listed("rebuilds")}
        assert [dataset in still_listed for dataset in datasets] == [not it for it in replies]
        if not restarts:
            return check_withdrawal()

    with serving(DATA="data", STET_MEMORY="512M"):
        check_withdrawal()


def check_bursts(study, memory, seed):
    """Drawn bursts of every large kind of request go on past a full server, and during each of them
    someone withdraws."""
    rng, tables = random.Random(seed), [gaze_table(rows) for rows in [1, 30, 500, 2_000, 8_000]]

    def upload(dataset, table):
        is_saved = bool(study.try_upload(dataset, table))
        path = f"{study.path}/datasets/{dataset}/table?use=analyze"
        assert send(study.researcher, "HEAD", path).status == (200 if is_saved else 404)

    def upload_and_run(dataset, table):
        return study.try_upload(dataset, table) and study.try_run(dataset)

    def withdraw_after(delay, number):
        time.sleep(delay)
        assert len(study.log_in_and_withdraw(number, ["analyze", "share"])) > 1_000

    with serving_copy(study.folder, memory):
        layer = repeat(1_000, lambda _: study.derive([study.dataset]))
        empty = repeat(200, lambda _: study.derive(study.recordings, separable=True))
        ready = repeat(20, lambda _: study.derive(study.recordings, separable=True))
        for dataset in ready:
            study.upload(dataset, tables[1])
            repeat(20, lambda _: study.share(dataset, study.cleo, ["analyze"]))

        assert study.log_in_and_withdraw(1, ["analyze", "share"])
        for number in range(2, 7):
            table = rng.choice(tables)
            kinds = [
                [partial(upload, empty.pop(), table) for _ in range(20)],
                [partial(upload_and_run, empty.pop(), rng.choice(tables)) for _ in range(20)],
                [partial(study.try_run, ready.pop()) for _ in range(4)],
                [partial(study.try_derive, layer)] * 90,
            ]
            burst = [step for kind in rng.sample(kinds, rng.randint(1, 4)) for step in kind]
            at_once(burst + [partial(withdraw_after, rng.random() / 10, number)])

    with serving(DATA="data", STET_MEMORY=memory):
        study.recall(study.copy)
        call(study.cleo, "POST", f"/copies/{study.copy}/deletion", status=204)
        assert len(study.log_in_and_withdraw(7)) > 1_000
        study.call("POST", f"orders/{study.dataset}/confirmation", {"keeps": []}, 204)


hundred = SavedStudy(100)
check_runs(hundred, restarts=False)
check_runs(hundred, restarts=True)
for seed, memory in enumerate(["128M", "128M", "192M", "256M", "512M"]):
    check_bursts(hundred, memory, seed)
