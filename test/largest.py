#!/usr/bin/env python3
"""Runs the built server on real sockets and files, with large inputs and a kill.

The program's path is in PROGRAM and a free port is in PORT. To measure larger sizes by hand, pass
the numbers of houses, of apartments in one tower, and of residents in one hostel.
"""
import http.client
import json
import os
import random
import subprocess
import sys
import threading
import time
from concurrent.futures import ThreadPoolExecutor

HOUSES, APARTMENTS, RESIDENTS = map(int, sys.argv[1:] or [2000, 2000, 60])
PASSWORD = "a long password"
thread = threading.local()
slowest = {}


def start():
    settings = dict(os.environ, ADMIN_NAME="chief", ADMIN_PASSWORD=PASSWORD)
    with open("server.log", "a") as log:
        server = subprocess.Popen(
            [os.environ["PROGRAM"]], env=settings, stdout=subprocess.PIPE, stderr=log
        )
    assert server.stdout.readline(), open("server.log").read()
    return server


def call(caller, route, body=None, status=200, id=""):
    if getattr(thread, "server", None) is not server:
        thread.server = server
        thread.connection = http.client.HTTPConnection("127.0.0.1", os.environ["PORT"], timeout=60)
    method, path = route.replace(":id", id).split()
    began = time.monotonic()
    headers = {"content-type": "application/json", **caller}
    thread.connection.request(method, path, None if body is None else json.dumps(body), headers)
    reply = thread.connection.getresponse()
    text = reply.read()
    slowest[route] = max(slowest.get(route, 0), time.monotonic() - began)
    assert reply.status == status, (route, reply.status, text[:300])
    return json.loads(text or "null")


def in_parallel(action, items, workers=16):
    with ThreadPoolExecutor(workers) as pool:
        return list(pool.map(action, items))


def session(route, name):
    token = call({}, route, {"name": name, "password": PASSWORD})["token"]
    return {"authorization": "Bearer " + token}


def add_dwelling(street, unit=None, size=2, town="Elmford", postcode="40100", districts=("north",)):
    address = {"street": street, "unit": unit, "town": town, "postcode": postcode}
    form = {"address": address, "size": size, "districts": districts}
    return call(staff, "POST /dwellings", form, 201)["id"]


def claim(resident, address, status=201):
    return call(resident, "POST /claims", {"name": "N" * 100, "address": address}, status)


def mail(letter):
    printed = call(staff, "POST /letters/:id/print", id=letter)
    call(staff, "POST /letters/:id/mailed", {"printing": printed["printing"]}, 204, letter)
    return printed["code"]


def move_in(resident, address):
    code = mail(claim(resident, address)["id"])
    return call(resident, "POST /codes", {"code": code, "kind": "main"})


def check_costs_little(resident, padded, plain, padded_status):
    """Other writes wait for a claim, so its words mustn't multiply the time for each apartment."""

    def seconds(address, status):
        began = time.monotonic()
        claim(resident, address, status)
        return time.monotonic() - began

    # A busy machine only adds time, so this takes turns, and compares the quickest of each.
    tries = [(seconds(padded, padded_status), seconds(plain, 409)) for _ in range(9)]
    for_padded, for_plain = map(min, zip(*tries))
    assert for_padded < 2 * for_plain, (for_padded, for_plain, padded[:40])


def count_doubted(residents):
    homes = in_parallel(lambda one: call(one, "GET /homes")["homes"][0], residents)
    assert all(home["holds_today"] for home in homes)
    return sum(home["status"] == "in_doubt" for home in homes)


server = start()
try:
    staff, ann = session("POST /login", "chief"), session("POST /join", "ann")
    in_parallel(lambda n: add_dwelling(f"{n % 200} Road {n // 200}"), range(HOUSES))

    # Each apartment of a tower is offered as a choice.
    in_parallel(lambda n: add_dwelling("1 Tower Square", str(n)), range(APARTMENTS))
    assert len(claim(ann, "1 Tower Sq", 409)["choices"]) == APARTMENTS

    # The longest texts that name it repeat one of these pieces, or mix a few.
    pieces = ["1 Tower Sq ", "1 ", "a1", "a ", "#", "Apt ", "Elmford ", "40100 ", "½", "\ufdfa"]
    rng = random.Random(1)
    for mix in [[piece] for piece in pieces] + [rng.sample(pieces, 3) for _ in range(8)]:
        padded = "1 Tower Sq " + "".join(rng.choices(mix, k=500))
        check_costs_little(ann, padded[:500], "1 Tower Sq", 409 if mix == ["#"] else 422)

    # These are the longest lines, of the most words, and of the character that expands the most.
    for line in ["a1" * 50, "\ufdfa" * 100]:
        districts = [f"{n:064}" for n in range(800)] + ["north"]
        add_dwelling(line, line, 2**63 - 1, line, line, districts)
        claim(ann, line * 5, 422)
        claim(ann, line * 5 + "a", 400)
        move_in(ann, f"{line} Apt {line} {line} {line}")

    # This apartment has the most minus signs, and the last one alone tells it from its neighbor.
    signed = add_dwelling("3 High St", "-1 " * 33)
    assert [one["id"] for one in claim(ann, "3 High St" + " 1" * 33, 409)["choices"]] == [signed]
    add_dwelling("3 High St", "-1 " * 32 + "1")

    # A hostel fills up, and then one letter, cancelled and returned, puts all of it in doubt.
    hostel = add_dwelling("2 Hostel Lane", size=RESIDENTS)
    residents = in_parallel(lambda n: session("POST /join", f"r{n}"), range(RESIDENTS), 2)
    in_parallel(lambda one: move_in(one, "2 Hostel Lane"), residents)
    assert count_doubted(residents) == 0
    letter = claim(ann, "2 Hostel Lane")["id"]
    code = mail(letter)
    longest_id = "x" * (4096 - len("/claims/"))
    call(ann, "DELETE /claims/:id", status=404, id=longest_id)
    call(ann, "DELETE /claims/:id", status=414, id=longest_id + "x")
    call(staff, "DELETE /claims/:id", status=404, id=letter)
    call(ann, "DELETE /claims/:id", status=204, id=letter)
    call(ann, "POST /codes", {"code": code, "kind": "main"}, 422)
    call(staff, "POST /letters/:id/returned", {"reason": "dwelling_vacant"}, 204, letter)

    form = {"name": "Library", "district": "north", "counts": "main_home"}
    library = call(staff, "POST /services", form, 201)
    question = call(residents[0], "POST /services/:id/pass", status=201, id=library["id"])

    # These printings outlast the kill.
    desk = [one["id"] for one in call(staff, "GET /letters?limit=2")["letters"]]
    for letter in desk:
        call(staff, "POST /letters/:id/print", id=letter)

    server.kill()
    server.wait()
    began = time.monotonic()
    server = start()
    slowest["restart"] = time.monotonic() - began
    assert count_doubted(residents) == RESIDENTS
    assert len(call(staff, "GET /letters?limit=200")["letters"]) == min(RESIDENTS, 200)
    answer = call({"x-api-key": library["key"]}, "POST /checks", question)
    assert answer == {"lives_in_district": True}

    call(staff, "POST /letters/:id/mailed", {"printing": 1}, 204, desk[0])
    moved = {**call(staff, "GET /dwellings/:id", id=hostel)["address"], "street": "4 Hostel Lane"}
    form = {"address": moved, "size": RESIDENTS, "districts": ["north"]}
    call(staff, "PUT /dwellings/:id", form, id=hostel)
    refusal = call(staff, "POST /letters/:id/mailed", {"printing": 1}, 409, desk[1])
    assert refusal["error"] == "stale_printing"
    assert call(staff, "DELETE /me", {"password": PASSWORD}, 409)["error"] == "last_admin"

    server.terminate()
    assert server.wait(30) == 0
finally:
    server.kill()

for route, seconds in slowest.items():
    print(f"{seconds * 1000:8.0f} ms at most  {route}")
