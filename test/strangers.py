#!/usr/bin/env python3
"""A stranger tries to hold up other people's requests, with names that are costly to look for.

With --full, they also give someone copies from 20 studies of 1,000 people. slow/full_size.sh does
that.
"""
import sys
import time
from concurrent.futures import ThreadPoolExecutor

from harness import Study, call, join, join_volunteers, repeat, serving, timed


def check_costly_names():
    """Each of these characters stands for five or six letters, and the words have many lengths."""
    otto, vera = join("otto"), join("vera")
    ottos, veras = Study(otto, [otto]), Study(vera, [vera])
    dataset = ottos.derive(ottos.recordings)
    veras.derive(veras.recordings)

    def enroll(at):
        name = " ".join("㌖" * at + "ア" * size for size in range(1, 1 + min(6, 180 // (at + 6))))
        ottos.enroll(join(f"w{at}"), name)

    repeat(80, enroll)
    header = ",".join(["participant"] + ["w" + "㌗" * 99] * 999).encode()
    with ThreadPoolExecutor(1) as pool:
        upload = pool.submit(timed, "upload a costly header", ottos.upload, dataset, header)
        time.sleep(0.2)
        began = time.monotonic()
        veras.withdraw(1)
        assert time.monotonic() - began < 3, "a stranger's upload held up a withdrawal"
        upload.result()


def check_unwanted_copies():
    """A stranger gives copies from full studies, whose names are each spelled out in 3,600 letters."""
    mallory, dave, volunteers = join("mallory"), join("dave"), join_volunteers(999)

    def give(at):
        study = Study(mallory, [mallory])
        for number, token in enumerate(volunteers):
            study.enroll(token, "\ufdfa" * 199 + chr(0x4E00 + number), source=f"127.0.1.{1 + at}")
        return study.share(study.derive(study.recordings), dave)

    given, listed, cursor = sorted(repeat(20, give)), [], ""
    while cursor is not None:
        began = time.monotonic()
        page = timed("unwanted copies", call, dave, "GET", f"/copies?from={cursor}")
        assert time.monotonic() - began < 5, "a stranger's copies held up a collaborator's list"
        listed, cursor = listed + [item["id"] for item in page["items"]], page["next"]
    assert listed == given


with serving():
    check_costly_names()
    if "--full" in sys.argv:
        check_unwanted_copies()
