#!/usr/bin/env python3
# Runs the built server with 300 minerals and 1,000 specimens, and checks the curator's list and
# a report.
import time
from built_server import admin, running


def fill_museum(call):
    call("sample_table/load")
    for number in range(276):
        call("minerals/add", details={"name": f"Mineral {number}", "caption": "", "cells": []})
    ids = [call("specimens/register", description={"name": f"Find {n}"}) for n in range(1000)]
    slots = [prospect["slot"] for prospect in call("prospects/list", id=ids[0])]
    luster = next(slot for slot in slots if slot["terms"]["name"] == "Luster")
    for specimen_id in ids:
        call("trials/enter_result", seen={**luster, "specimen_id": specimen_id}, outcome_id=1)


with running():
    call = admin().call
    fill_museum(call)
    started = time.monotonic()
    listed = call("summaries/list")
    print(f"Listing the specimens took {time.monotonic() - started:.2f} s.")

    # Seven of the sample's minerals can be metallic, and the 276 others are blank.
    assert [summary["possible"] for summary in listed] == [283] * 1000

    # The rules work a report's candidates out again before it's saved.
    specimen_id = listed[0]["id"]
    exam = call("examination/of", id=specimen_id)
    names = [candidate["name"] for candidate in exam["candidates"]]
    started = time.monotonic()
    call("closing/report", seen=exam["shortlist"], mineral=names[-1], remarks="")
    print(f"Writing a report took {time.monotonic() - started:.3f} s.")
    assert len(names) == 283 and call("specimens/one", id=specimen_id)["report"]["possible"] == names
