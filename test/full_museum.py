#!/usr/bin/env python3
# Fills the built server's memory, and checks that each way in which an owner ends a permission
# still works. A full server goes on taking a curator's small changes, so she could otherwise use it.
from concurrent.futures import ThreadPoolExecutor
from urllib.error import HTTPError
from built_server import admin, joined, running


def status_of(client, route, **arguments):
    try:
        client.call(route, **arguments)
        return 200
    except HTTPError as refusal:
        return refusal.code


def acid_on(specimen_id):
    untried = owner.call("prospects/list", id=specimen_id)
    return next(prospect for prospect in untried if prospect["slot"]["terms"]["name"] == "Acid")


def allow_acid():
    specimen_id = owner.call("specimens/register", description={"name": "Cube"})
    prospect = acid_on(specimen_id)
    owner.call("permissions/allow", seen=prospect["offer"])
    return prospect["slot"]


def plan_acid():
    specimen_id = owner.call("specimens/register", description={"name": "Cube"})
    slot = acid_on(specimen_id)["slot"]
    owner.call("plans/allow", seen=owner.call("plans/propose", id=specimen_id, test_ids=[slot["test_id"]]))
    return slot


def add_large_specimen(_):
    return status_of(curator, "specimens/register", description={"name": "Filler", "notes": "💎" * 2000})


# Each round adds a third of a percent, so this stops well before the curators are refused too.
def fill_server(specimen_id):
    with ThreadPoolExecutor(8) as pool:
        for _ in range(400):
            if status_of(owner, "history/send_message", id=specimen_id, text="Any news?") == 507:
                return
            list(pool.map(add_large_specimen, range(48)))
    raise SystemExit("The server didn't fill up.")


WAYS_TO_SAY_NO = {
    "permissions/refuse": lambda slot: {"specimen_id": slot["specimen_id"], "test_id": slot["test_id"]},
    "closing/withdraw": lambda slot: {"id": slot["specimen_id"]},
}

with running(STET_MEMORY="128M"):
    curator, owner = admin(), joined("ann")
    curator.call("sample_table/load")
    kept, slots = allow_acid(), {route: allow_acid() for route in WAYS_TO_SAY_NO}
    planned = plan_acid()
    fill_server(kept["specimen_id"])

    # For each way, the status of the owner's no and then of the curator's start.
    statuses = {
        route: (
            status_of(owner, route, **WAYS_TO_SAY_NO[route](slot)),
            status_of(curator, "trials/start", seen=slot),
        )
        for route, slot in slots.items()
    }
    assert statuses == {route: (200, 400) for route in WAYS_TO_SAY_NO}, statuses

    assert status_of(owner, "plans/take_back", id=planned["specimen_id"], shown_ids=[]) == 200
    assert acid_on(planned["specimen_id"])["standing"] == "refused"

    # The server is still full for any other change by an owner, and still lets a curator start.
    assert status_of(owner, "history/send_message", id=kept["specimen_id"], text="Any news?") == 507
    assert status_of(curator, "trials/start", seen=kept) == 200
