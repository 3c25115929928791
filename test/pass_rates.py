#!/usr/bin/env python3
"""Times a manager's pass rates and her board on the built server, and checks each figure.

Each job has 300 candidates with five scorecards each, and 12 skills, each with 10 of 50 colleagues
qualified. In one, people mark the skills that they're qualified for. In the other they mark every
skill, and the skills have the longest names.
"""
import collections, os, random, time
from busy_board import timed_board
from largest import SKILLS, file, invited, serving, signed_in


def timed_figures(manager, job, title):
    began = time.monotonic()
    rates = manager.call("pass_rates/of", job_id=job)
    seconds = time.monotonic() - began
    print(f"{title}: {seconds:.2f} s")
    assert seconds < 2
    return rates


def interview(manager, judges, title, names, marks_all):
    chance = random.Random(1)
    qualified = {name: [judges[(4 * at + step) % 50].id for step in range(10)] for at, name in enumerate(names)}
    skills = [{"id": at, "name": name, "judge_ids": qualified[name]} for at, name in enumerate(names)]
    details = {"title": title, "skills": skills, "skill_limit": 3, "request_limit": 5}
    job = manager.call("jobs/open", details=details)

    counted = collections.Counter()
    for number in range(300):
        candidate = manager.call("candidates/add", job_id=job, profile={"name": f"Candidate {number}"})
        for judge in chance.sample(judges, 5):
            own = [name for name in names if judge.id in qualified[name]]
            verdict = chance.choice(["passed", "failed"])
            file(judge, candidate, names if marks_all else own, verdict, evidence="Saw it done.")
            counted.update((name, judge.id, verdict) for name in own)

    def rate(name, ids):
        return {"passes": sum(counted[name, id, "passed"] for id in ids),
                "failures": sum(counted[name, id, "failed"] for id in ids)}

    assert timed_figures(manager, job, f"{title}, figures") == [
        {"skill": name, "team": rate(name, ids),
         "judges": [{"person_id": id, "rate": rate(name, [id])} for id in ids]}
        for name, ids in qualified.items()]
    assert len(timed_board(manager, job, f"{title}, board")) == 300


if __name__ == "__main__":
    with serving(os.environ["PROGRAM"]):
        admin = signed_in("admin")
        team = [invited(admin, f"judge{number}") for number in range(50)]
        interview(admin, team, "own skills", [f"Skill {at}" for at in range(12)], marks_all=False)
        interview(admin, team, "every skill", SKILLS, marks_all=True)
