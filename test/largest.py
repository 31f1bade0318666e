#!/usr/bin/env python3
"""Runs the built server on the largest tables, and withdraws while one is being downloaded. Then
many downloads of one stall. Last, a study that's full of separable tables is withdrawn from and
rebuilt.

With --full, the study is also at its limits of participants, items, sources and publications.
That takes over a minute, so slow/full_size.sh does it.
"""
import http.client
import random
import string
import sys

from harness import LONGEST_TITLE, Study, call, join, join_volunteers, repeat, send, serving
from harness import table_of, timed

IS_FULL = "--full" in sys.argv
PARTICIPANTS, ITEMS, PUBLICATIONS = (1_000, 10_000, 2_000) if IS_FULL else (10, 1_300, 10)
WIDE_DATASETS = 489 if IS_FULL else 1  # Each has 1,000 sources, and a study can have 500,000.
TABLE_BYTES, TABLES = 16 << 20, 16


def long_name(seed):
    """The most work to look for: 200 characters, in words of many lengths that no other name has."""
    rng = random.Random(seed)
    sizes = [rng.randint(4, 2 ** rng.randint(2, 6)) for _ in range(40)]
    words = ["zq" + "".join(rng.choices(string.ascii_lowercase, k=size - 2)) for size in sizes]
    return " ".join(words)[:197].strip() + " zq"


def check_study():
    volunteers = join_volunteers(PARTICIPANTS)
    study, cleo = Study(join("rita"), volunteers, "t" * 200, long_name), join("cleo")

    # Every dataset has every participant in it.
    merged = study.derive(study.recordings)
    layer = repeat(999, lambda _: study.derive([merged])) + [merged]
    given = study.share(merged, cleo, ["analyze"])
    repeat(WIDE_DATASETS, lambda _: study.derive(layer))
    wide = layer[TABLES]
    copies = repeat(199, lambda _: study.share(wide, cleo))
    repeat(ITEMS - PARTICIPANTS - 1_201 - WIDE_DATASETS, lambda _: study.derive([merged]))
    last = timed("last dataset", study.derive, layer)
    talks = f"datasets/{merged}/publications"
    repeat(PUBLICATIONS, lambda _: study.add(talks, use="present"))
    if IS_FULL:
        study.call("POST", "participants", {"account": "cleo", "name": "C"}, 409)
        study.call("POST", "datasets", {"title": "t", "sources": [merged]}, 409)
        study.call("POST", talks, {"title": "t", "use": "present"}, 409)

    # The widest header, and a full page of copies, are screened for names at each request.
    header = ",".join(["participant"] + ["w" * 100] * 999).encode() + b"\n"
    timed("upload a wide table", study.upload, wide, header)
    assert timed("download a wide copy", call, cleo, "GET", f"/copies/{copies[0]}/table") == header
    assert len(timed("copies", call, cleo, "GET", "/copies?limit=200")["items"]) == 200

    # The shortest rows are the most work, and grow the most when codes are put in.
    rows = (TABLE_BYTES - 14) // 4
    table = table_of([1] * rows, x=0)
    timed("upload", study.upload, merged, table)
    for dataset in layer[: TABLES - 2]:
        study.upload(dataset, table)
    study.upload(layer[TABLES - 1], table[: -len(header) // 4 * 4])
    study.upload(last, table, 409)
    assert timed("download", study.download, merged) == table
    code = timed("codes", study.call, "GET", f"copies/{given}/codes")["codes"][0]["code"]
    study.recall(given)
    timed("undo a recall", study.call, "DELETE", f"copies/{given}/recall")
    recoded = timed("download a copy", call, cleo, "GET", f"/copies/{given}/table")
    assert recoded == b"participant,x\n" + f"{code},0\n".encode() * rows

    under_way = send(cleo, "GET", f"/copies/{given}/table")
    under_way.read(1_000)
    receipt = timed("withdraw", study.choose, 1, [])["receipt"]
    assert len(receipt["outstanding"]) == ITEMS - PARTICIPANTS + 1
    assert len(receipt["already_published"]) == PUBLICATIONS
    try:
        under_way.read()
        raise AssertionError("the download went on after the withdrawal")
    except (http.client.IncompleteRead, ConnectionResetError):
        pass

    timed("receipt", call, volunteers[0], "GET", f"/consents/{study.id}/receipts/{receipt['id']}")
    for listing in ["participants", "items", "orders", "rebuilds", "withdrawals", "publications"]:
        timed(listing, study.call, "GET", f"{listing}?limit=200")
    plans = timed("plans", study.call, "GET", f"rebuilds/{last}")["plans"]
    assert [len(plan["recordings"]) for plan in plans] == [PARTICIPANTS - 1] * 3


def check_grouping():
    """The largest table, with its rows mixed. Many downloads of it stall, and others run at once."""
    study, cleo = Study(join("rita"), join_volunteers(PARTICIPANTS)), join("cleo")
    numbers = range(1, PARTICIPANTS + 1)
    owners = random.Random(1).choices(["", *map(str, numbers)], k=TABLE_BYTES // 4)
    table = "participant,x\n" + "".join(f"{owner},{at % 97}\n" for at, owner in enumerate(owners))
    table = table[: table.rindex("\n", 0, TABLE_BYTES) + 1]
    dataset = study.derive(study.recordings, table.encode())
    given = study.share(dataset, cleo)

    pairs = study.call("GET", f"copies/{given}/codes")["codes"]
    codes = {"": "", **{str(pair["participant"]): pair["code"] for pair in pairs}}
    groups = {code: [] for code in call(cleo, "GET", f"/copies/{given}")["participants"] + [""]}
    for row in table.splitlines()[1:]:
        owner, value = row.split(",")
        groups[codes[owner]].append(f"{codes[owner]},{value}\n")
    expected = ("participant,x\n" + "".join(map("".join, groups.values()))).encode()

    path = f"/copies/{given}/table"
    stalled = [send(cleo, "GET", path) for _ in range(30)]
    assert all(response.status == 200 for response in stalled)
    assert all(repeat(4, lambda _: timed("mixed rows", call, cleo, "GET", path) == expected))
    study.derive([dataset])  # Half of the memory is still free.


def check_kept_tables(rita, volunteers):
    """256 MiB of the shortest rows, which is more than one change to the store could rewrite."""
    study = Study(rita, volunteers[:3], LONGEST_TITLE)
    pairs = (TABLE_BYTES - 16) // 4
    rest = b"2\n3\n" * pairs
    table = b"participant\n1\n" + rest
    datasets = [study.derive(study.recordings, table, separable=True) for _ in range(TABLES)]

    # While the old table has a use, there's no room for the new one.
    study.withdraw(1, ["analyze"])
    assert study.run(datasets[0], 409)["error"] == "over_quota"
    timed("withdraw from kept rows", study.withdraw, 1)
    spare = study.derive(study.recordings[1:], separable=True)
    study.upload(spare, table_of([2] * 1_000), 409)  # Kept rows count.
    assert study.download(timed("run", study.run, datasets[0])["id"]) == b"participant\n" + rest
    study.withdraw(2)
    assert study.download(study.run(datasets[1])["id"]) == b"participant\n" + b"3\n" * pairs
    study.derive(study.recordings[2:], table_of([3] * 1_000), separable=True)
    assert study.run(spare, 404)["error"] == "no_table"


def check_largest_run(rita, volunteers):
    """The table whose portions are largest. In a full study, its copies take all the items left."""
    study = Study(rita, volunteers, LONGEST_TITLE)
    owners = [1, 2, 3, 4, 5, 6, 7, 8, 9, 9, 9] * ((TABLE_BYTES - 15) // 22)
    dataset = study.derive(study.recordings, table_of([10] + owners), separable=True)
    count = (ITEMS - PARTICIPANTS - 2) // 2
    copies = sorted(repeat(count + 1, lambda _: study.share(dataset, rita)))
    timed("withdraw from many copies", study.withdraw, 10)
    if IS_FULL:
        assert study.run(dataset, 409)["error"] == "over_quota"

    for recalled in copies[-2:]:
        study.recall(recalled)
    made = timed("the largest run", study.run, dataset)
    assert len(made["copies"]) == count - 1
    assert study.call("GET", f"items/{copies[-3]}")["replaced_by"] == made["copies"][-1:]
    assert study.download(made["id"]) == table_of(owners)


def check_rebuilt_sources(rita, volunteers):
    """A run lists the recordings that the old dataset reached through others."""
    study = Study(rita, volunteers[:3], LONGEST_TITLE)
    many = repeat(999, lambda _: study.add("recordings", participant=3))
    middle = study.derive(many, table_of([]), separable=True)
    dataset = study.derive(study.recordings + [middle], table_of([1, 2, 3]), separable=True)
    given = study.share(dataset, rita)
    study.withdraw(1)
    assert study.run(dataset, 409)["error"] == "over_quota"
    study.withdraw(2)
    if IS_FULL:  # This leaves room for the new dataset's 1,000 sources, and not its copy's one.
        repeat(498, lambda _: study.derive(many))
        study.derive(many[: 499_000 - 499 * 999 - 5])
        assert study.run(dataset, 409)["error"] == "over_quota"
        study.recall(given)
    sources = study.call("GET", f"items/{study.run(dataset)['id']}")["sources"]
    assert sources == study.recordings[2:] + sorted(many)


with serving():
    check_study()

with serving(DATA="mixed", STET_MEMORY="256M"):
    check_grouping()

with serving(DATA="separable"):
    people = join("rita"), join_volunteers(PARTICIPANTS)
    check_kept_tables(*people)
    check_largest_run(*people)
    check_rebuilt_sources(*people)
