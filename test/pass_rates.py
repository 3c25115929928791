#!/usr/bin/env python3
"""Times a manager's pass rates and her board on the built server, and checks each figure.

Each job has 300 candidates with five scorecards each, and 12 skills, each with 10 of 50 colleagues
qualified. In one, people mark the skills that they're qualified for. In the other they mark every
skill, and the skills have the longest names.
"""
import collections, random
from built_server import LONGEST_SKILLS, SHORT_SKILLS
from built_server import add_candidate, file, in_a_ring, invited, open_job, serving, signed_in


def interview(manager, judges, title, names, marks_all):
    chance = random.Random(1)
    qualified = dict(zip(names, in_a_ring([judge.id for judge in judges])))
    job = open_job(manager, title, qualified, skill_limit=3, request_limit=5)

    counted = collections.Counter()
    for number in range(300):
        candidate = add_candidate(manager, job, f"Candidate {number}")
        for judge in chance.sample(judges, 5):
            own = [name for name in names if judge.id in qualified[name]]
            verdict = chance.choice(["passed", "failed"])
            file(judge, candidate, names if marks_all else own, verdict, evidence="Saw it done.")
            counted.update((name, judge.id, verdict) for name in own)

    def rate(name, ids):
        return {"passes": sum(counted[name, id, "passed"] for id in ids),
                "failures": sum(counted[name, id, "failed"] for id in ids)}

    assert manager.timed_call(f"{title}, figures", "pass_rates/of", job_id=job) == [
        {"skill": name, "team": rate(name, ids),
         "judges": [{"person_id": id, "rate": rate(name, [id])} for id in ids]}
        for name, ids in qualified.items()]
    assert len(manager.timed_call(f"{title}, board", "board/cards", job_id=job)) == 300


if __name__ == "__main__":
    with serving():
        admin = signed_in("admin")
        team = [invited(admin, f"judge{number}") for number in range(50)]
        interview(admin, team, "own skills", SHORT_SKILLS, marks_all=False)
        interview(admin, team, "every skill", LONGEST_SKILLS, marks_all=True)
