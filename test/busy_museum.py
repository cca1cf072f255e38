#!/usr/bin/env python3
# Runs the built server with 300 minerals and 1,000 specimens, and checks the curator's list and
# a report.
import json, os, subprocess, time, urllib.request

URL = os.environ["URL"]
ADMIN = {"email": "admin@example.com", "password": "a-long-password"}
browser = urllib.request.build_opener(
    urllib.request.ProxyHandler({}), urllib.request.HTTPCookieProcessor()
)


def call(route, **arguments):
    headers = {"content-type": "application/json", "origin": URL}
    request = urllib.request.Request(f"{URL}/_calls/{route}", json.dumps(arguments).encode(), headers)
    return json.load(browser.open(request, timeout=60))


def wait_for_server():
    for _ in range(300):
        try:
            return browser.open(f"{URL}/healthz", timeout=5)
        except OSError:
            time.sleep(0.1)
    raise SystemExit("The server didn't start.")


def fill_museum():
    call("sample_table/load")
    for number in range(276):
        call("minerals/add", details={"name": f"Mineral {number}", "caption": "", "cells": []})
    ids = [call("specimens/register", description={"name": f"Find {n}"}) for n in range(1000)]
    slots = [prospect["slot"] for prospect in call("prospects/list", id=ids[0])]
    luster = next(slot for slot in slots if slot["terms"]["name"] == "Luster")
    for specimen_id in ids:
        call("trials/enter_result", seen={**luster, "specimen_id": specimen_id}, outcome_id=1)


settings = {"ADMIN_EMAIL": ADMIN["email"], "ADMIN_PASSWORD": ADMIN["password"]}
server = subprocess.Popen(os.environ["PROGRAM"], env=os.environ | settings, stderr=subprocess.DEVNULL)
try:
    wait_for_server()
    call("account/sign_in", **ADMIN)
    fill_museum()
    started = time.monotonic()
    listed = call("summaries/list")
    print(f"Listing the specimens took {time.monotonic() - started:.2f} s.")

    # Seven of the sample's minerals can be metallic, and the 276 others are blank.
    assert [summary["possible"] for summary in listed] == [283] * 1000

    # The rules work a report's candidates out again before it's saved.
    specimen_id = listed[0]["id"]
    names = [candidate["name"] for candidate in call("examination/of", id=specimen_id)["candidates"]]
    started = time.monotonic()
    call("closing/report", seen={"specimen_id": specimen_id, "names": names}, mineral=names[-1], remarks="")
    print(f"Writing a report took {time.monotonic() - started:.3f} s.")
    assert len(names) == 283 and call("specimens/one", id=specimen_id)["report"]["possible"] == names
finally:
    server.terminate()
    server.wait()
