#!/usr/bin/env python3
"""Sends small requests after the largest tables and runs. Each gets its usual reply, though the
store is compacting its files by then, and has every write do some of that.

A fast machine hides a limit that's too tight. So with --full the server is slowed down, and there
are more checks. That takes minutes, so slow/small_requests.sh does it.
"""
import contextlib
import subprocess
import sys
import tempfile

from harness import SeparableStudy, call, join, join_volunteers, repeat, serving, table_of

IS_FULL = "--full" in sys.argv

# The shortest rows are the most work to save.
TWO_IN_TURN = table_of([1] + [2, 3] * 4_194_300)
NINE_IN_TURN = table_of([10] + [1, 2, 3, 4, 5, 6, 7, 8, 9, 9, 9] * 762_600)


@contextlib.contextmanager
def fresh_server():
    """The time that perf takes for its samples counts as the server's, which makes that two or three
    times as slow."""
    with tempfile.TemporaryDirectory(dir=".") as folder, serving(DATA=folder) as server:
        command = f"perf record -q -e cpu-clock -c 20000 -g -o /dev/null -p {server.pid}".split()
        samplers = [subprocess.Popen(command) for _ in range(3 if IS_FULL else 0)]
        yield
        assert all(sampler.poll() is None for sampler in samplers), "perf didn't slow the server"

    for sampler in samplers:
        sampler.wait()  # It ends with the server.


def upload_and_run_largest(rita, volunteers):
    three, thousand = SeparableStudy(rita, volunteers[:3]), SeparableStudy(rita, volunteers)
    datasets = [three.derive(TWO_IN_TURN) for _ in range(16)]
    for number in [1, 2]:
        three.withdraw(number)
        three.run(datasets[number - 1])

    dataset = thousand.derive(NINE_IN_TURN)
    copies = repeat(4_500, lambda _: thousand.share(dataset))
    thousand.withdraw(10)
    for recalled in copies[:2]:
        thousand.call("POST", f"copies/{recalled}/recall", status=204)
    assert len(thousand.run(dataset)["copies"]) == 4_498


def check_recordings_elsewhere():
    rita, volunteers = join("rita"), join_volunteers(1_000)
    study = SeparableStudy(rita, volunteers[:3])
    upload_and_run_largest(rita, volunteers)
    repeat(999, lambda _: study.add("recordings", participant=3))
    assert len(study.items()) == 1_002


def check_recalls_elsewhere():
    rita, cleo, volunteers = join("rita"), join("cleo"), join_volunteers(1_000)
    study = SeparableStudy(rita, volunteers[:3])
    dataset = study.add("datasets", sources=study.recordings)
    given = repeat(999, lambda _: study.add("copies", dataset=dataset, collaborator="cleo", uses=[]))
    upload_and_run_largest(rita, volunteers)

    def take_back(at):
        study.call("POST", f"copies/{given[at]}/recall", status=204)
        call(cleo, "POST", f"/copies/{given[at]}/deletion", status=204)

    repeat(999, take_back)
    assert [it["status"] for it in study.items() if it["kind"] == "copy"] == ["deleted"] * 999


def check_datasets_between_uploads():
    study = SeparableStudy(join("rita"), join_volunteers(3))
    for _ in range(16):
        study.derive(TWO_IN_TURN)
    last = study.add("datasets", sources=study.recordings, separable=True)
    assert study.call("PUT", f"datasets/{last}/table", TWO_IN_TURN, 409)["error"] == "over_quota"


def check_recordings_between_runs():
    study = SeparableStudy(join("rita"), join_volunteers(3))
    datasets = [study.derive(TWO_IN_TURN) for _ in range(15)]
    study.withdraw(1)
    for dataset in datasets:
        study.run(dataset)
        repeat(500, lambda _: study.add("recordings", participant=3))


checks = [check_datasets_between_uploads]
if IS_FULL:
    checks += [check_recordings_elsewhere, check_recalls_elsewhere, check_recordings_between_runs]

for check in checks:
    with fresh_server():
        check()
