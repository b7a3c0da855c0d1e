#!/usr/bin/env python3
"""Races people against each other on the built server, where their calls meet on real cores."""
import tempfile
import threading
from concurrent.futures import ThreadPoolExecutor

from built_server import Refused, invited, running_server, signed_in

ROUNDS = 200


def race(pool, calls):
    """Makes the calls at once. Returns the index of the one that's accepted."""
    start = threading.Barrier(len(calls))

    def is_accepted(call):
        person, export, arguments = call
        start.wait()
        try:
            person.call(export, **arguments)
            return True
        except Refused as refusal:
            assert refusal.status < 500, refusal
            return False

    accepted = list(pool.map(is_accepted, calls))
    assert accepted.count(True) == 1, accepted
    return accepted.index(True)


def play_round(pool, lead, analysts):
    """Takes a job of two squares through a race to claim, and a race to decide on its seam."""
    job = lead.call("jobs/create", details={"name": "Race", "instructions": ""}, grid={"rows": 1, "columns": 2})

    def statuses():
        return [tile["status"] for tile in lead.call("board/show", id=job)["tiles"]]

    def finish(analyst, number):
        analyst.call("squares/finish", seen=analyst.call("squares/detail", job_id=job, number=number)["version"])

    numbers = [1, 2, 1, 2]
    claims = [(analyst, "squares/start", {"job_id": job, "number": n}) for analyst, n in zip(analysts, numbers)]
    winner = race(pool, claims)
    analyst, number = analysts[winner], numbers[winner]
    assert statuses() == ["in_progress" if n == number else "open" for n in [1, 2]]

    finish(analyst, number)
    analyst.call("squares/start", job_id=job, number=3 - number)
    finish(analyst, 3 - number)

    seen = lead.call("seams/detail", job_id=job, first=1, second=2)["version"]
    winner = race(pool, [
        (lead, "seams/pass", {"seen": seen}),
        (lead, "seams/send_back", {"seen": seen, "number": 1, "note": "A gap."}),
        (lead, "seams/send_back", {"seen": seen, "number": 2, "note": "A gap."}),
    ])
    assert statuses() == [["settled", "settled"], ["sent_back", "finished"], ["finished", "sent_back"]][winner]

    # The history has two claims, two finishes and one decision, and nothing for those who lost.
    assert len(lead.call("history/of_job", job_id=job, before=None)["entries"]) == 5


def race_to_leave_out(pool, lead, analyst):
    job = lead.call("jobs/create", details={"name": "Coast", "instructions": ""}, grid={"rows": 1, "columns": 4})
    winner = race(pool, [
        (analyst, "squares/start", {"job_id": job, "number": 2}),
        (lead, "omissions/leave_out", {"job_id": job, "squares": "1-3", "reason": "Sea"}),
    ])
    statuses = [tile["status"] for tile in lead.call("board/show", id=job)["tiles"]]
    assert statuses == [["open", "in_progress", "open", "open"], ["left_out"] * 3 + ["open"]][winner]
    assert len(lead.call("history/of_job", job_id=job, before=None)["entries"]) == 1


def race_to_fix_myself(pool, lead, ann, bo):
    """Bo claims the square and its neighbor, just as the lead sends it back to fix."""
    job = lead.call("jobs/create", details={"name": "Fix", "instructions": ""}, grid={"rows": 1, "columns": 2})
    ann.call("squares/start", job_id=job, number=1)
    ann.call("squares/finish", seen=ann.call("squares/detail", job_id=job, number=1)["version"])

    seen = lead.call("squares/detail", job_id=job, number=1)["version"]
    winner = race(pool, [
        (lead, "squares/send_back", {"seen": seen, "note": "A gap.", "fixer": "myself"}),
        (lead, "squares/send_back", {"seen": seen, "note": "A kink.", "fixer": "myself"}),
        (bo, "squares/start", {"job_id": job, "number": 2}),
        (bo, "squares/start", {"job_id": job, "number": 1}),
    ])
    statuses = [tile["status"] for tile in lead.call("board/show", id=job)["tiles"]]
    assert statuses == [["in_progress", "open"], ["in_progress", "open"], ["finished", "in_progress"]][winner]
    assert len(lead.call("history/of_job", job_id=job, before=None)["entries"]) == [4, 4, 3][winner]


def main():
    with tempfile.TemporaryDirectory() as folder, running_server(folder), ThreadPoolExecutor(4) as pool:
        lead = signed_in("lead")
        analysts = [invited(lead, name, folder) for name in ["ann", "bo", "cy", "di"]]
        for _ in range(ROUNDS):
            play_round(pool, lead, analysts)
            race_to_leave_out(pool, lead, analysts[0])
            race_to_fix_myself(pool, lead, analysts[0], analysts[1])


main()
