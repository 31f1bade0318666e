#!/usr/bin/env python3
"""Every volunteer withdraws from the largest study that 128M takes. There's room for some hundreds
of them, and the rest get through once the server has twice the memory."""
import itertools

from harness import SavedStudy, send, serving, serving_copy, until_full

study = SavedStudy(1_000)


def withdraws(token):
    response = send(token, "PUT", f"/consents/{study.id}", {"uses": []})
    response.read()
    return response.status == 200


with serving_copy(study.folder, "128M"):
    datasets = until_full(lambda: study.try_derive([study.dataset]), 8_998)
    assert len(datasets) < 8_998
    accepted = len(list(itertools.takewhile(withdraws, study.volunteers)))
    print(f"{accepted} withdrawals were accepted", flush=True)
    assert accepted >= 300

with serving(DATA="data", STET_MEMORY="256M"):
    assert all(map(withdraws, study.volunteers[accepted:]))
    assert len(study.listed("withdrawals")) == 1_000
