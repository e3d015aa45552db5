#!/usr/bin/env python3
"""Fills the built server with a large garden's store, races volunteers for the last spare seeds of
a batch on real threads while its tests are being corrected, and checks that the ledger is the same
after the server is killed."""
import contextlib
import csv
import json
import os
import subprocess
import tempfile
import time
import urllib.error
import urllib.request
import uuid
from concurrent.futures import ThreadPoolExecutor

URL = os.environ["URL"]
EMAIL, PASSWORD = "curator@example.com", "a-long-password"
BATCHES = 1000
SPROUTED_EACH_YEAR = [19, 19, 18, 18, 16, 16, 14, 13]


@contextlib.contextmanager
def server(data):
    settings = {**os.environ, "DATA": data, "ADMIN_EMAIL": EMAIL, "ADMIN_PASSWORD": PASSWORD}
    process = subprocess.Popen([os.environ["PROGRAM"]], env=settings, stderr=subprocess.DEVNULL)
    try:
        wait_until_serving()
        yield
    finally:
        process.kill()
        process.wait()


def wait_until_serving():
    for _ in range(300):
        with contextlib.suppress(OSError):
            urllib.request.urlopen(f"{URL}/healthz").close()
            return
        time.sleep(0.1)
    raise SystemExit("the server didn't start")


browser = urllib.request.build_opener(urllib.request.HTTPCookieProcessor())


def call(export, **arguments):
    headers = {"content-type": "application/json", "origin": URL, "idempotency-key": uuid.uuid4().hex}
    request = urllib.request.Request(f"{URL}/_calls/{export}", json.dumps(arguments).encode(), headers)
    with browser.open(request, timeout=60) as reply:
        return json.loads(reply.read() or "null")


def enter(number, received):
    details = {"number": number, "species": "Banksia", "collected_on": "2010-01-01", "reserve": 100}
    return call("batches/add", details=details, received=received)


def sow(batch_id, year, sprouted=None):
    sowing = {"seeds": 20, "pretreatment": "Smoke", "sown_on": f"{year}-06-01"}
    call("trials/sow", batch_id=batch_id, sowing=sowing, sprouted=sprouted)


def enter_with_tests(serial):
    batch_id = enter(f"B-{serial}", 1000)
    for year, sprouted in enumerate(SPROUTED_EACH_YEAR, start=2012):
        sow(batch_id, year, sprouted)


def gets_seeds(batch_id):
    try:
        sow(batch_id, 2020)
        return True
    except urllib.error.HTTPError as refusal:
        assert b"can be spared" in refusal.read()
        return False


def correct_each_test(batch_id):
    for trial in call("batch_record/get", id=batch_id)["trials"]:
        sowing = {**trial["sowing"], "pretreatment": "Heat", "note": "🌱" * 2000}
        call("trials/correct", seen=trial["progress"], sowing=sowing, reason="🌱" * 300)


def check_ledger(contested):
    started = time.monotonic()
    agenda = call("agenda/get")
    print(f"the first screen's query took {time.monotonic() - started:.2f} s")
    assert agenda["seeds_stored"] == BATCHES * 840 + 110
    assert len(agenda["due"]) == len(agenda["to_collect"]) == BATCHES + 1
    changes = [batch.get("change_points") for batch in call("catalogue/all")["batches"]]
    assert changes == [-5] * BATCHES + [None]
    rows = csv.DictReader(call("spreadsheets/batches").splitlines())
    assert [row["Change"] for row in rows] == ["-5"] * BATCHES + [""]
    assert len(call("spreadsheets/tests").splitlines()) == 1 + BATCHES * 8 + 2 * 7
    stock = call("batch_record/get", id=contested)["stock"]
    assert stock == {"received": 250, "stored": 110, "tested": 140}, stock


with tempfile.TemporaryDirectory() as data:
    with server(data), ThreadPoolExecutor(16) as pool:
        call("account/sign_in", email=EMAIL, password=PASSWORD)
        list(pool.map(enter_with_tests, range(BATCHES)))
        contested = enter("Contested", 250)
        assert sum(pool.map(gets_seeds, [contested] * 32)) == 7
        corrections = pool.submit(correct_each_test, contested)
        assert not any(pool.map(gets_seeds, [contested] * 64))
        corrections.result()
        check_ledger(contested)

    with server(data):
        check_ledger(contested)
