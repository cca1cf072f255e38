#!/usr/bin/env python3
# Has 30 members register 30,000 specimens with the longest notes, and checks the curators' list.
import time
from concurrent.futures import ThreadPoolExecutor
from built_server import admin, joined, running

NOTES = "💎" * 2000


def register_all(member):
    return [member.call("specimens/register", description={"name": f"Find {n}", "notes": NOTES}) for n in range(1000)]


with running():
    curator, ann = admin(), joined("ann")
    curator.call("sample_table/load")
    cube = ann.call("specimens/one", id=ann.call("specimens/register", description={"name": "Cube"}))
    with ThreadPoolExecutor(8) as pool:
        crowd = list(pool.map(register_all, [joined(f"member{n}") for n in range(30)]))

    started = time.monotonic()
    listed = curator.call("summaries/list")
    print(f"Listing the specimens took {time.monotonic() - started:.2f} s.")
    assert [summary["stage"] for summary in listed] == ["new"] * 30_001
    assert cube["id"] in [summary["id"] for summary in listed if summary["label"] == cube["label"]]
    for ids in crowd:
        assert curator.call("specimens/one", id=ids[-1])["description"]["notes"] == NOTES
