#!/usr/bin/env python3
"""Grows a study until a small server refuses more, and then withdraws from all of it."""
from harness import ALL_USES, SavedStudy, serving, serving_copy, until_full


def check_datasets(study, memory, least, restarts):
    def check_withdrawals():
        expected = {study.recordings[1], study.dataset, study.copy, *datasets}
        assert study.log_in_and_withdraw(2) == expected
        study.expect_copy_ended()
        study.call("POST", "withdrawals", {"participant": 3, "withdraws": ALL_USES}, 201)

    with serving_copy(study.folder, memory):
        datasets = until_full(lambda: study.try_derive([study.dataset]), 8_998)
        print(f"{memory}: {len(datasets)} datasets were accepted", flush=True)
        assert len(datasets) >= least
        if not restarts:
            return check_withdrawals()

    with serving(DATA="data", STET_MEMORY=memory):
        check_withdrawals()


def check_many_withdrawals(study):
    """Only the first has to rewrite the datasets, so its room serves for the others' records."""
    with serving_copy(study.folder, "256M"):
        datasets = until_full(lambda: study.try_derive([study.dataset]), 8_998)
        for number in range(1, 301):
            assert len(study.log_in_and_withdraw(number)) == len(datasets) + 3


thousand = SavedStudy(1_000)
check_datasets(thousand, "512M", 8_998, restarts=False)
for restarts in [False, True]:
    check_datasets(thousand, "256M", 4_000, restarts)
    check_datasets(thousand, "128M", 1_000, restarts)
check_many_withdrawals(thousand)
