#!/usr/bin/env python3
"""Runs the built server on the largest tables, and withdraws while one is being downloaded. Then a
stranger tries to hold up other people's work, a collaborator stalls many downloads, and a stranger
fills the memory. Last, a study that's full of separable tables is withdrawn from and rebuilt.

With --full, the study is also at its limits of participants, items, sources and publications.
That takes over a minute, so slow/full_study.sh does it.
"""
import http.client
import json
import random
import string
import sys
import time
from concurrent.futures import ThreadPoolExecutor

from harness import ACCOUNTS, ALL_USES, SeparableStudy, call, join, join_volunteers, repeat, send
from harness import serving, table_of, timed

IS_FULL = "--full" in sys.argv
PARTICIPANTS, ITEMS, PUBLICATIONS = (1_000, 10_000, 2_000) if IS_FULL else (10, 1_300, 10)
WIDE_DATASETS = 489 if IS_FULL else 1  # Each has 1,000 sources, and a study can have 500,000.
TABLE_BYTES, TABLES = 16 << 20, 16


def long_name(seed):
    """The most work to look for: 200 characters, in words of many lengths that no other name has."""
    rng = random.Random(seed)
    sizes = [rng.randint(4, 2 ** rng.randint(2, 6)) for _ in range(40)]
    words = ["zq" + "".join(rng.choices(string.ascii_lowercase, k=size - 2)) for size in sizes]
    return " ".join(words)[:197].strip() + " zq"


def check_study():
    rita, cleo = join("rita"), join("cleo")
    study_id = call(rita, "POST", "/studies", {"title": "Gaze"})["id"]
    study, consent = f"/studies/{study_id}", f"/consents/{study_id}"

    def add(what, status=None, **fields):
        return call(rita, "POST", f"{study}/{what}", {"title": "t" * 200, **fields}, status)

    def recruit(at):
        token = join(f"v{at}", f"127.0.0.{2 + at % 4}")  # One address can't sign up so many.
        person = {"account": f"v{at}", "name": long_name(at)}
        number = call(rita, "POST", f"{study}/participants", person)["participant"]
        call(token, "PUT", consent, {"uses": ALL_USES})
        return token, add("recordings", participant=number)["id"]

    volunteers, recordings = zip(*repeat(PARTICIPANTS, recruit))

    # Every dataset has every participant in it.
    merged = add("datasets", sources=recordings)["id"]
    layer = repeat(999, lambda _: add("datasets", sources=[merged])["id"]) + [merged]
    given = add("copies", dataset=merged, collaborator="cleo", uses=["analyze"])["id"]
    repeat(WIDE_DATASETS, lambda _: add("datasets", sources=layer))
    wide = layer[TABLES]
    copies = repeat(199, lambda _: add("copies", dataset=wide, collaborator="cleo", uses=[])["id"])
    repeat(ITEMS - PARTICIPANTS - 1_201 - WIDE_DATASETS, lambda _: add("datasets", sources=[merged]))
    last = timed("last dataset", rita, "POST", f"{study}/datasets", {"title": "t", "sources": layer})
    repeat(PUBLICATIONS, lambda _: add(f"datasets/{merged}/publications", use="present"))
    if IS_FULL:
        call(rita, "POST", f"{study}/participants", {"account": "cleo", "name": "C"}, 409)
        add("datasets", 409, sources=[merged])
        add(f"datasets/{merged}/publications", 409, use="present")

    # The widest header, and a full page of copies, are screened for names at each request.
    header = ",".join(["participant"] + ["w" * 100] * 999).encode() + b"\n"
    timed("upload a wide table", rita, "PUT", f"{study}/datasets/{wide}/table", header)
    assert timed("download a wide copy", cleo, "GET", f"/copies/{copies[0]}/table") == header
    assert len(timed("copies", cleo, "GET", "/copies?limit=200")["items"]) == 200

    # The shortest rows are the most work, and grow the most when codes are put in.
    rows = (TABLE_BYTES - 14) // 4
    table = b"participant,x\n" + b"1,0\n" * rows
    timed("upload", rita, "PUT", f"{study}/datasets/{merged}/table", table)
    for dataset in layer[: TABLES - 2]:
        call(rita, "PUT", f"{study}/datasets/{dataset}/table", table)
    call(rita, "PUT", f"{study}/datasets/{layer[TABLES - 1]}/table", table[: -len(header) // 4 * 4])
    call(rita, "PUT", f"{study}/datasets/{last['id']}/table", table, 409)
    assert timed("download", rita, "GET", f"{study}/datasets/{merged}/table?use=analyze") == table
    code = timed("codes", rita, "GET", f"{study}/copies/{given}/codes")["codes"][0]["code"]
    call(rita, "POST", f"{study}/copies/{given}/recall")
    timed("undo a recall", rita, "DELETE", f"{study}/copies/{given}/recall")
    recoded = timed("download a copy", cleo, "GET", f"/copies/{given}/table")
    assert recoded == b"participant,x\n" + f"{code},0\n".encode() * rows

    under_way = send(cleo, "GET", f"/copies/{given}/table")
    under_way.read(1_000)
    receipt = timed("withdraw", volunteers[0], "PUT", consent, {"uses": []})["receipt"]
    assert len(receipt["outstanding"]) == ITEMS - PARTICIPANTS + 1
    assert len(receipt["already_published"]) == PUBLICATIONS
    try:
        under_way.read()
        raise AssertionError("the download went on after the withdrawal")
    except (http.client.IncompleteRead, ConnectionResetError):
        pass

    timed("receipt", volunteers[0], "GET", f"{consent}/receipts/{receipt['id']}")
    for listing in ["participants", "items", "orders", "rebuilds", "withdrawals", "publications"]:
        timed(listing, rita, "GET", f"{study}/{listing}?limit=200")
    plans = timed("plans", rita, "GET", f"{study}/rebuilds/{last['id']}")["plans"]
    assert [len(plan["recordings"]) for plan in plans] == [PARTICIPANTS - 1] * 3


def open_study(token):
    """A study whose researcher is its first volunteer. Returns its id, and that of a dataset."""
    study_id = call(token, "POST", "/studies", {"title": "Gaze"})["id"]
    study = f"/studies/{study_id}"
    call(token, "POST", f"{study}/participants", {"account": ACCOUNTS[token], "name": "Zq"})
    call(token, "PUT", f"/consents/{study_id}", {"uses": ALL_USES})
    recording = call(token, "POST", f"{study}/recordings", {"title": "t", "participant": 1})["id"]
    dataset = call(token, "POST", f"{study}/datasets", {"title": "t", "sources": [recording]})["id"]
    return study_id, dataset


def check_grouping():
    """The largest table, with its rows mixed. Many downloads of it stall, and others run at once."""
    rita, cleo = join("rita"), join("cleo")
    study_id, _ = open_study(rita)
    study, consent = f"/studies/{study_id}", f"/consents/{study_id}"
    for at in range(1, PARTICIPANTS):
        token = join(f"v{at}", f"127.0.0.{2 + at % 4}")
        call(rita, "POST", f"{study}/participants", {"account": f"v{at}", "name": "Zq"})
        call(token, "PUT", consent, {"uses": ALL_USES})

    def add(what, **fields):
        return call(rita, "POST", f"{study}/{what}", {"title": "t", **fields})["id"]

    numbers = range(1, PARTICIPANTS + 1)
    dataset = add("datasets", sources=[add("recordings", participant=it) for it in numbers])
    given = add("copies", dataset=dataset, collaborator="cleo", uses=[])
    owners = random.Random(1).choices(["", *map(str, numbers)], k=TABLE_BYTES // 4)
    table = "participant,x\n" + "".join(f"{owner},{at % 97}\n" for at, owner in enumerate(owners))
    table = table[: table.rindex("\n", 0, TABLE_BYTES) + 1]
    call(rita, "PUT", f"{study}/datasets/{dataset}/table", table.encode())

    pairs = call(rita, "GET", f"{study}/copies/{given}/codes")["codes"]
    codes = {"": "", **{str(pair["participant"]): pair["code"] for pair in pairs}}
    groups = {code: [] for code in call(cleo, "GET", f"/copies/{given}")["participants"] + [""]}
    for row in table.splitlines()[1:]:
        owner, value = row.split(",")
        groups[codes[owner]].append(f"{codes[owner]},{value}\n")
    expected = ("participant,x\n" + "".join(map("".join, groups.values()))).encode()

    path = f"/copies/{given}/table"
    stalled = [send(cleo, "GET", path) for _ in range(30)]
    assert all(response.status == 200 for response in stalled)
    assert all(repeat(4, lambda _: timed("download mixed rows", cleo, "GET", path) == expected))
    add("datasets", sources=[dataset])  # Half of the memory is still free.


def check_costly_names():
    """Each of these characters stands for five or six letters, and the words have many lengths."""
    otto, vera = join("otto"), join("vera")
    (study_id, dataset), (veras_study, _) = open_study(otto), open_study(vera)
    study = f"/studies/{study_id}"

    def enroll(at):
        join(f"w{at}")
        name = " ".join("㌖" * at + "ア" * size for size in range(1, 1 + min(6, 180 // (at + 6))))
        call(otto, "POST", f"{study}/participants", {"account": f"w{at}", "name": name})

    repeat(80, enroll)
    header = ",".join(["participant"] + ["w" + "㌗" * 99] * 999).encode()
    with ThreadPoolExecutor(1) as pool:
        path = f"{study}/datasets/{dataset}/table"
        upload = pool.submit(timed, "upload a costly header", otto, "PUT", path, header)
        time.sleep(0.2)
        began = time.monotonic()
        call(vera, "PUT", f"/consents/{veras_study}", {"uses": []})
        assert time.monotonic() - began < 3, "a stranger's upload held up a withdrawal"
        upload.result()


def check_unwanted_copies():
    """A stranger gives copies from full studies, whose names are each spelled out in 3,600 letters."""
    mallory, dave = join("mallory"), join("dave")

    def give(at):
        study_id, dataset = open_study(mallory)
        for number in range(PARTICIPANTS - 1):
            person = {"account": f"v{number}", "name": "\ufdfa" * 199 + chr(0x4E00 + number)}
            path = f"/studies/{study_id}/participants"
            call(mallory, "POST", path, person, source=f"127.0.1.{1 + at}")
        given = {"title": "t", "dataset": dataset, "collaborator": "dave", "uses": []}
        return call(mallory, "POST", f"/studies/{study_id}/copies", given)["id"]

    given, listed, cursor = sorted(repeat(20, give)), [], ""
    while cursor is not None:
        began = time.monotonic()
        page = timed("unwanted copies", dave, "GET", f"/copies?from={cursor}")
        assert time.monotonic() - began < 5, "a stranger's copies held up a collaborator's list"
        listed, cursor = listed + [item["id"] for item in page["items"]], page["next"]
    assert listed == given


def check_full_memory():
    """A stranger stores all that they can, and a volunteer then withdraws from 500 datasets."""
    rita, otto = join("rita"), join("otto")
    (study_id, dataset), (ottos_study, ottos_dataset) = open_study(rita), open_study(otto)
    study, consent = f"/studies/{study_id}", f"/consents/{study_id}"
    derived = {"title": "t" * 200, "sources": [dataset]}
    repeat(499, lambda _: call(rita, "POST", f"{study}/datasets", derived))
    shared = {"title": "t", "dataset": ottos_dataset, "collaborator": "rita", "uses": []}
    given = call(otto, "POST", f"/studies/{ottos_study}/copies", shared)["id"]

    def store(table):
        path = f"/studies/{ottos_study}/datasets"
        made = send(otto, "POST", path, {"title": "t", "sources": [ottos_dataset]})
        if made.status != 201:
            return made.status
        return send(otto, "PUT", f"{path}/{json.load(made)['id']}/table", table).status

    for rows in [1_000_000, 10_000]:
        while (status := store(b"participant,x\n" + b"1,0\n" * rows)) == 204:
            pass
    assert status == 507, status

    receipt = timed("withdraw when full", rita, "PUT", consent, {"uses": ["analyze"]})["receipt"]
    assert len(receipt["outstanding"]) == 500
    call(rita, "POST", f"{study}/orders/{dataset}/confirmation", {"keeps": ["analyze"]})
    call(rita, "PUT", consent, {"uses": ALL_USES}, 507)

    recall = f"/studies/{ottos_study}/copies/{given}/recall"
    call(otto, "POST", recall, status=204)
    call(otto, "DELETE", recall, status=507)
    call(rita, "DELETE", recall, status=404)
    assert call(rita, "GET", f"/copies/{given}")["status"] == "suspended"


def check_kept_tables(rita, volunteers):
    """256 MiB of the shortest rows, which is more than one change to the store could rewrite."""
    study = SeparableStudy(rita, volunteers[:3])
    pairs = (TABLE_BYTES - 16) // 4
    rest = b"2\n3\n" * pairs
    table = b"participant\n1\n" + rest
    datasets = [study.derive(table) for _ in range(TABLES)]

    # While the old table has a use, there's no room for the new one.
    call(volunteers[0], "PUT", f"/consents/{study.id}", {"uses": ["analyze"]})
    assert study.run(datasets[0], 409)["error"] == "over_quota"
    study.withdraw(1)
    spare = study.derive(table_of([2] * 1_000), study.recordings[1:], 409)  # Kept rows count.
    assert study.table(study.run(datasets[0])["id"]) == b"participant\n" + rest
    study.withdraw(2)
    assert study.table(study.run(datasets[1])["id"]) == b"participant\n" + b"3\n" * pairs
    study.derive(table_of([3] * 1_000), study.recordings[2:])
    assert study.run(spare, 404)["error"] == "no_table"


def check_largest_run(rita, volunteers):
    """The table whose portions are largest. In a full study, its copies take all the items left."""
    study = SeparableStudy(rita, volunteers)
    owners = [1, 2, 3, 4, 5, 6, 7, 8, 9, 9, 9] * ((TABLE_BYTES - 15) // 22)
    dataset = study.derive(table_of([10] + owners))
    count = (ITEMS - PARTICIPANTS - 2) // 2
    copies = sorted(repeat(count + 1, lambda _: study.share(dataset)))
    study.withdraw(10)
    if IS_FULL:
        assert study.run(dataset, 409)["error"] == "over_quota"

    for recalled in copies[-2:]:
        study.call("POST", f"copies/{recalled}/recall")
    made = study.run(dataset)
    assert len(made["copies"]) == count - 1
    assert study.call("GET", f"items/{copies[-3]}")["replaced_by"] == made["copies"][-1:]
    assert study.table(made["id"]) == table_of(owners)


def check_rebuilt_sources(rita, volunteers):
    """A run lists the recordings that the old dataset reached through others."""
    study = SeparableStudy(rita, volunteers[:3])
    many = repeat(999, lambda _: study.add("recordings", participant=3))
    middle = study.derive(table_of([]), many)
    dataset = study.derive(table_of([1, 2, 3]), study.recordings + [middle])
    given = study.share(dataset)
    study.withdraw(1)
    assert study.run(dataset, 409)["error"] == "over_quota"
    study.withdraw(2)
    if IS_FULL:  # This leaves room for the new dataset's 1,000 sources, and not its copy's one.
        repeat(498, lambda _: study.add("datasets", sources=many))
        study.add("datasets", sources=many[: 499_000 - 499 * 999 - 5])
        assert study.run(dataset, 409)["error"] == "over_quota"
        study.call("POST", f"copies/{given}/recall")
    sources = study.call("GET", f"items/{study.run(dataset)['id']}")["sources"]
    assert sources == study.recordings[2:] + sorted(many)


def check_many_kept_tables(rita, volunteers):
    """Small tables fill the memory, and two withdrawals each remove a portion of every one."""
    study = SeparableStudy(rita, volunteers)
    table = table_of(range(1, len(volunteers) + 1))
    dataset = study.derive(table)
    derived = {"title": "t", "sources": [dataset], "separable": True}
    while (reply := send(rita, "POST", f"{study.path}/datasets", derived)).status == 201:
        path = f"{study.path}/datasets/{json.load(reply)['id']}/table"
        assert send(rita, "PUT", path, table).status in (204, 507)
    assert reply.status == 507, reply.status

    study.withdraw(1)
    study.withdraw(2)
    study.call("DELETE", f"rebuilds/{dataset}")


def check_run_when_full(rita, volunteers):
    """Kept rows fill the memory. A run is refused, and a withdrawal isn't."""
    study = SeparableStudy(rita, volunteers[:3])
    dataset = study.derive(table_of([1, 2, 3]))
    study.withdraw(1)
    derived = {"title": "t", "sources": study.recordings[1:], "separable": True}
    for rows in [500_000, 10_000]:
        table = table_of([2, 3] * rows)
        while (reply := send(rita, "POST", f"{study.path}/datasets", derived)).status == 201:
            send(rita, "PUT", f"{study.path}/datasets/{json.load(reply)['id']}/table", table)
    study.run(dataset, 507)
    study.run(study.recordings[0], 404)
    study.withdraw(2)
    study.withdraw(3)


with serving():
    check_study()
    check_costly_names()
    if IS_FULL:
        check_unwanted_copies()

with serving(DATA="mixed", STET_MEMORY="256M"):
    check_grouping()

with serving(DATA="crowded", STET_MEMORY="256M"):
    check_full_memory()

with serving(DATA="separable"):
    people = join("rita"), join_volunteers(PARTICIPANTS)
    check_kept_tables(*people)
    check_largest_run(*people)
    check_rebuilt_sources(*people)

with serving(DATA="kept", STET_MEMORY="256M"):
    check_run_when_full(join("rita"), join_volunteers(3))

if IS_FULL:
    with serving(DATA="portions", STET_MEMORY="128M"):
        check_many_kept_tables(join("rita"), join_volunteers(22))
