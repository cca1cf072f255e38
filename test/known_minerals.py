#!/usr/bin/env python3
# Gives the built server about as many minerals as are known, and a test with 25 results that's blank
# for most of them. An owner has to be able to allow that test, and only for the figures that she saw.
# No decision about a specimen may send back the minerals, or some table would be too large for it.
import json, time
from urllib.error import HTTPError
from built_server import admin, joined, running


def add_mineral(name, results):
    cells = [{"test_id": flame_id, "outcome_ids": results}]
    curator.call("minerals/add", details={"name": name, "caption": "", "cells": cells})


def flame_on(specimen_id):
    untried = ann.call("prospects/list", id=specimen_id)
    return next(prospect for prospect in untried if prospect["slot"]["test_id"] == flame_id)


def decide(client, route, **arguments):
    size = len(json.dumps(arguments))
    assert size < 2000, f"{route} sends {size} bytes."
    started = time.monotonic()
    client.call(route, **arguments)
    print(f"{route} took {time.monotonic() - started:.2f} s.")


def allow(prospect):
    decide(ann, "permissions/allow", seen=prospect["offer"])


def start(prospect):
    decide(curator, "trials/start", seen=prospect["slot"])


def refusal_of(act, prospect):
    try:
        act(prospect)
    except HTTPError as refusal:
        return refusal.read().decode()
    raise SystemExit(f"{act.__name__} wasn't refused.")


with running():
    curator, ann = admin(), joined("ann")
    curator.call("sample_table/load")
    outcomes = [{"id": n, "label": f"Color {n}"} for n in range(25)]
    details = {"name": "Flame", "damage": {"mark": "A scorched edge"}, "outcomes": outcomes}
    flame_id = curator.call("mineral_tests/add", details=details)
    for number in range(6000):
        add_mineral(f"Mineral {number:04}", [] if number % 10 else [number // 10 % 25])
    cube, slab, shard = (ann.call("specimens/register", description={"name": name}) for name in "ABC")

    decide(ann, "plans/allow", seen=ann.call("plans/propose", id=shard, test_ids=[flame_id]))
    shortlist = curator.call("examination/of", id=shard)["shortlist"]
    decide(curator, "closing/report", seen=shortlist, mineral="Gold", remarks="")
    assert len(ann.call("specimens/one", id=shard)["report"]["possible"]) == 6024

    # Each result leaves 24 minerals of its own, and the 5,424 that are blank.
    curator.call("permissions/ask", specimen_id=cube, test_id=flame_id)
    shown = flame_on(cube)
    assert shown["forecast"]["worst_case"] == 5448
    allow(shown)
    assert ann.call("history/list", id=cube)[0]["quote"] == "The mark agreed to: A scorched edge"
    start(shown)

    late = flame_on(slab)
    add_mineral("Newcomer", [])
    assert "changed_elsewhere" in refusal_of(allow, late)
    assert "hasn't allowed that test" in refusal_of(start, late)
    shown = flame_on(slab)
    assert shown["forecast"]["worst_case"] == 5449
    allow(shown)
    start(shown)
    decide(curator, "trials/enter_result", seen=curator.call("examination/of", id=slab)["steps"][0]["slot"], outcome_id=0)
    assert len(ann.call("examination/of", id=slab)["candidates"]) == 5449
