#!/usr/bin/env python3
# Times the suggestion in the built server, with 300 minerals, six harmless tests and six others.
# Then it makes the table too large for a figure, and checks that a plan and a merge still work.
import random, time
from built_server import admin, joined, running

RESULTS = range(6)


def add_test(number, leaves_mark):
    outcomes = [{"id": n, "label": f"Result {n}"} for n in RESULTS]
    damage = {"mark": "A dot"} if leaves_mark else None
    return curator.call("mineral_tests/add", details={"name": f"Test {number}", "damage": damage, "outcomes": outcomes})


def fill_table(cell_for):
    for listed in curator.call("minerals/list"):
        curator.call("minerals/remove", seen=listed)
    for row in range(300):
        cells = [{"test_id": id, "outcome_ids": cell_for(row, column)} for column, id in enumerate(test_ids)]
        curator.call("minerals/add", details={"name": f"Mineral {row}", "caption": "", "cells": cells})


def timed(what, route, caller=None, **arguments):
    started = time.monotonic()
    reply = (caller or ann).call(route, **arguments)
    seconds = time.monotonic() - started
    print(f"{what} took {seconds:.2f} s.")
    return reply, seconds


def drawn_cell(_row, _column):
    return [] if rng.random() < 0.1 else rng.sample(RESULTS, rng.randint(1, 2))


# Each result rules out 20 or so minerals of its own, so no combination can be passed over.
def even_cell(row, column):
    return [row // 12 % 6] if row % 12 == column % 12 else []


with running():
    curator, ann, rng = admin(), joined("ann"), random.Random(8)
    test_ids = [add_test(number, leaves_mark=number >= 6) for number in range(12)]
    cube = ann.call("specimens/register", description={"name": "Cube"})

    fill_table(drawn_cell)
    suggestion, seconds = timed("A drawn table's suggestion", "suggestions/of", id=cube)
    assert seconds < 2 and suggestion["figures"]["planned"] < suggestion["figures"]["free"], suggestion
    suggested_ids = [test["id"] for test in suggestion["tests"]]
    assert ann.call("plans/propose", id=cube, test_ids=suggested_ids)["figures"] == suggestion["figures"]

    # Each test is sure to rule out 20, and ties go to the first.
    fill_table(even_cell)
    suggestion, _ = timed("An even table's suggestion", "suggestions/of", id=cube)
    assert suggestion["figures"] == {"possible": 300, "free": 180, "planned": 100}, suggestion
    assert [test["id"] for test in suggestion["tests"]] == test_ids[6:10]

    test_ids += [add_test(number, leaves_mark=False) for number in range(12, 32)]
    fill_table(lambda _row, _column: rng.sample(RESULTS, 5))
    suggestion, _ = timed("Giving up on a suggestion", "suggestions/of", id=cube)
    assert suggestion == {"tests": [], "figures": {"possible": 300}}, suggestion
    proposal, _ = timed("Giving up on a figure", "plans/propose", id=cube, test_ids=test_ids[6:8])
    assert proposal["figures"] == {"possible": 300}, proposal
    timed("Allowing that plan", "plans/allow", seen=proposal)
    assert len(ann.call("turns/plan", id=cube)["steps"]) == 2
    assert len(timed("Listing the tests", "prospects/list", id=cube)[0]) == 32
    assert ann.call("history/list", id=cube)[0]["quote"].endswith("There was no figure.")

    goes, stays = curator.call("minerals/list")[:2]
    merge = curator.call("merging/preview", goes_id=goes["id"], stays_id=stays["id"])
    timed("A merge", "merging/merge", caller=curator, seen=merge, name=None)
    table = curator.call("minerals/list")
    assert len(table) == 299 and table[0] == merge["merged"], table[0]
    for merged, first, second in zip(*(row["details"]["cells"] for row in (table[0], goes, stays))):
        assert sorted(merged["outcome_ids"]) == sorted({*first["outcome_ids"], *second["outcome_ids"]}), merged
