#!/usr/bin/env python3
"""Takes the largest job from its first claim to its last pass, on the built server.

Four analysts work at once. The server is then killed, and has to come back with the job settled.
"""
import http.client
import json
import os
import re
import subprocess
import tempfile
import time
from concurrent.futures import ThreadPoolExecutor

SIDE = 40
PORT = int(os.environ["PORT"])
PASSWORD = "a-long-enough-password"


class Refused(Exception):
    pass


class Person:
    def __init__(self):
        self.cookie = ""

    def call(self, export, **arguments):
        headers = {"content-type": "application/json", "cookie": self.cookie}
        connection = http.client.HTTPConnection("127.0.0.1", PORT, timeout=60)
        try:
            connection.request("POST", f"/_calls/{export}", json.dumps(arguments), headers)
            reply = connection.getresponse()
            body = reply.read()
        finally:
            connection.close()
        if reply.status >= 300:
            raise Refused(f"{export}: {reply.status} {body.decode()}")
        self.cookie = reply.getheader("set-cookie", self.cookie).split(";")[0]
        return json.loads(body or "null")


def wait_for(what, find):
    deadline = time.monotonic() + 60
    while time.monotonic() < deadline:
        if found := find():
            return found
        time.sleep(0.05)
    raise TimeoutError(what)


def is_serving():
    try:
        http.client.HTTPConnection("127.0.0.1", PORT).connect()
        return True
    except OSError:
        return False


def start_server(folder):
    settings = {
        "DATA": f"{folder}/data",
        "SMTP": "log",
        "ADMIN_EMAIL": "lead@example.com",
        "ADMIN_PASSWORD": PASSWORD,
    }
    with open(f"{folder}/log", "a") as log:
        return subprocess.Popen([os.environ["PROGRAM"]], env=os.environ | settings, stdout=log, stderr=log)


def signed_in(name):
    person = Person()
    person.call("account/sign_in", email=f"{name}@example.com", password=PASSWORD)
    return person


def invited(lead, name, folder):
    """With SMTP=log, the server prints each invitation's link."""

    def codes():
        with open(f"{folder}/log") as log:
            return re.findall(r"/reset#([\w.-]+)", log.read())

    earlier = len(codes())
    lead.call("people/invite", name=name, email=f"{name}@example.com", role="analyst")
    code = wait_for("an invitation", lambda: codes()[earlier:])[0]
    Person().call("reset/set_password", code=code, password=PASSWORD)
    return signed_in(name)


def trace_until_none_is_free(analyst, job):
    """Whoever finishes last finds the remaining squares free, so none is left behind."""
    while True:
        try:
            number = analyst.call("work/start_next", job_id=job)
        except Refused as refusal:
            assert "No square is free" in str(refusal), refusal
            return
        square = analyst.call("squares/detail", job_id=job, number=number)
        assert all(side["neighbor"]["status"] != "in_progress" for side in square["sides"]), square
        analyst.call("squares/finish", seen=square["version"])


def pass_check(reviewer, job, check):
    seam = reviewer.call("seams/detail", job_id=job, first=check["first"], second=check["second"])
    reviewer.call("seams/pass", seen=seam["version"])


def settle_largest_job(folder):
    lead = signed_in("lead")
    analysts = [invited(lead, name, folder) for name in ["ann", "bo", "cy", "di"]]
    details = {"name": "Largest", "instructions": ""}
    job = lead.call("jobs/create", details=details, grid={"rows": SIDE, "columns": SIDE})
    with ThreadPoolExecutor(len(analysts)) as pool:
        list(pool.map(lambda analyst: trace_until_none_is_free(analyst, job), analysts))
        checks = lead.call("queue/list")
        assert len(checks) == 2 * SIDE * (SIDE - 1), len(checks)
        list(pool.map(lambda check: pass_check(lead, job, check), checks))
    return job


def main():
    with tempfile.TemporaryDirectory() as folder:
        server = start_server(folder)
        try:
            wait_for("the server", is_serving)
            job = settle_largest_job(folder)
            server.kill()
            server.wait()

            server = start_server(folder)
            wait_for("the restarted server", is_serving)
            tiles = signed_in("ann").call("board/show", id=job)["tiles"]
            assert [tile["status"] for tile in tiles] == ["settled"] * SIDE * SIDE
        finally:
            server.kill()
            server.wait()


main()
