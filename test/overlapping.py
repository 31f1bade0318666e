#!/usr/bin/env python3
"""Sends a small server many requests that add data, all at once. Each is accepted or gets 507, and
there's still room to log in, withdraw, recall and confirm."""
from functools import partial

from harness import Study, at_once, repeat, serving, serving_copy


def table_of(rows_each):
    rows = (f"{number},0.123456,0.65432\n" * rows_each for number in range(1, 101))
    return ("participant,x,y\n" + "".join(rows)).encode()


def check_runs(study, restarts):
    def check_withdrawal():
        assert len(study.withdraw(2)) > 4_000
        study.expect_copy_ended()

    with serving_copy(study.folder, "512M"):
        assert all(repeat(4_000, lambda _: study.add("datasets", sources=[study.dataset])))
        datasets, table = [], table_of(1_000)
        for _ in range(49):
            dataset = study.add("datasets", sources=study.recordings, separable=True)
            if not (dataset and study.upload(dataset, table)):
                break
            datasets.append(dataset)

        study.withdraw(1, ["analyze", "share"])
        replies = at_once([partial(study.run, dataset) for dataset in datasets])
        print(f"{sum(map(bool, replies))} of {len(datasets)} runs were accepted", flush=True)
        assert any(replies)
        still_listed = set(study.listed("rebuilds"))
        assert [dataset in still_listed for dataset in datasets] == [not it for it in replies]
        if not restarts:
            return check_withdrawal()

    with serving(DATA="data", STET_MEMORY="512M"):
        check_withdrawal()


hundred = Study(100)
check_runs(hundred, restarts=False)
check_runs(hundred, restarts=True)
