#!/usr/bin/env python3
"""Takes the largest job from its first claim to its last pass, on the built server.

Four analysts work at once. The server is then killed, and has to come back with the job settled.
The lead then sends back as many of its squares to fix as can be in progress, with the longest notes.
Another job that size is all but left out, in the longest requests, and then deleted.
"""
import tempfile
from concurrent.futures import ThreadPoolExecutor

from built_server import Refused, invited, running_server, signed_in

SIDE = 40


def trace_until_none_is_free(analyst, job):
    """Whoever finishes last finds the remaining squares free, so none is left behind."""
    while True:
        try:
            number = analyst.call("work/start_next", job_id=job)
        except Refused as refusal:
            assert "No square is free" in str(refusal), refusal
            return
        square = analyst.call("squares/detail", job_id=job, number=number)
        assert all(side["neighbor"]["status"] != "in_progress" for side in square["sides"]), square
        analyst.call("squares/finish", seen=square["version"])


def pass_check(reviewer, job, check):
    seam = reviewer.call("seams/detail", job_id=job, first=check["first"], second=check["second"])
    reviewer.call("seams/pass", seen=seam["version"])


def settle_largest_job(folder):
    lead = signed_in("lead")
    analysts = [invited(lead, name, folder) for name in ["ann", "bo", "cy", "di"]]
    details = {"name": "Largest", "instructions": ""}
    job = lead.call("jobs/create", details=details, grid={"rows": SIDE, "columns": SIDE})
    with ThreadPoolExecutor(len(analysts)) as pool:
        list(pool.map(lambda analyst: trace_until_none_is_free(analyst, job), analysts))
        checks = lead.call("queue/list")
        assert len(checks) == 2 * SIDE * (SIDE - 1), len(checks)
        list(pool.map(lambda check: pass_check(lead, job, check), checks))
    return job


def fix_every_other(lead, job):
    numbers = [row * SIDE + column + 1 for row in range(SIDE) for column in range(row % 2, SIDE, 2)]
    for number in numbers:
        seen = lead.call("squares/detail", job_id=job, number=number)["version"]
        lead.call("squares/send_back", seen=seen, note="🚧" * 500, fixer="myself")
    assert sorted(square["number"] for square in lead.call("work/own_squares")) == numbers
    assert lead.call("board/show", id=job)["stitches"] == []


def leave_out_nearly_all(lead):
    job = lead.call("jobs/create", details={"name": "Island", "instructions": ""}, grid={"rows": SIDE, "columns": SIDE})
    every_other = ", ".join(str(number) for number in range(2, SIDE * SIDE + 1, 2))
    for squares, count in [(every_other, 800), ("2-1600," * 100_000, 799)]:
        assert lead.call("omissions/leave_out", job_id=job, squares=squares, reason="🌊" * 500) == count
    return job


def main():
    with tempfile.TemporaryDirectory() as folder:
        with running_server(folder):
            job = settle_largest_job(folder)
            island = leave_out_nearly_all(signed_in("lead"))

        with running_server(folder):
            tiles = signed_in("ann").call("board/show", id=job)["tiles"]
            assert [tile["status"] for tile in tiles] == ["settled"] * SIDE * SIDE

            lead = signed_in("lead")
            fix_every_other(lead, job)

            tiles = lead.call("board/show", id=island)["tiles"]
            assert [tile["status"] for tile in tiles] == ["open"] + ["left_out"] * 1599
            assert lead.call("omissions/bring_back", job_id=island, squares="1-1600") == 1599
            assert len(lead.call("history/of_square", job_id=island, number=1600)) == 2
            lead.call("jobs/delete", id=island)


main()
