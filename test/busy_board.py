#!/usr/bin/env python3
"""Times a manager's board on the built server, before and after asking every panel in turn.

Each job has 300 candidates and 12 skills, each with 10 of 50 colleagues qualified, and limits of 3
skills and 5 requests. The search for a panel depends on who is qualified for what, so that varies.
"""
import collections, os, random, time
from largest import serving, signed_in


def spreads(ids):
    chance = random.Random(1)
    yield "at random", [chance.sample(ids, 10) for _ in range(12)]
    yield "in a ring", [[ids[(4 * at + step) % 50] for step in range(10)] for at in range(12)]
    for seniors in [7, 10]:
        rest = 10 - seniors
        yield f"{seniors} seniors", [ids[:seniors] + ids[10 + rest * at:][:rest] for at in range(12)]


def timed_board(manager, job, title):
    began = time.monotonic()
    cards = manager.call("board/cards", job_id=job)
    seconds = time.monotonic() - began
    print(f"{title}: {seconds:.2f} s")
    assert seconds < 2
    return cards


def staff(manager, title, judge_ids):
    skills = [{"id": at, "name": f"Skill {at}", "judge_ids": ids} for at, ids in enumerate(judge_ids)]
    details = {"title": title, "skills": skills, "skill_limit": 3, "request_limit": 5}
    job = manager.call("jobs/open", details=details)
    for number in range(300):
        manager.call("candidates/add", job_id=job, profile={"name": f"Candidate {number}"})

    cards = timed_board(manager, job, f"{title}, before")
    assert len(cards) == 300 and all(len(card["suggested"]) >= 4 for card in cards)
    for card in cards:
        panel = manager.call("follow_ups/plan", candidate_id=card["id"])["suggested"]
        assert all(len(it["skills"]) <= 3 for it in panel)
        seats = [{"person_id": it["person_id"], "skills": it["skills"]} for it in panel]
        manager.call("requests/ask", candidate_id=card["id"], seats=seats, due=None)

    cards = timed_board(manager, job, f"{title}, after")
    held = collections.Counter(name for card in cards for name in card["awaited"])
    assert set(held.values()) == {5} and len(held) == len(set().union(*judge_ids))
    assert not any(card["suggested"] for card in cards) and cards[-1]["lane"] == "needs_panel"


def refuse_bad_limits(manager):
    details = {"title": "Chef", "skills": [{"id": 0, "name": "Sauces"}]}
    for limit in [{"skill_limit": 0}, {"skill_limit": 13}, {"request_limit": 0}, {"request_limit": 100}]:
        manager.call("jobs/open", status=400, details=details | limit)


if __name__ == "__main__":
    with serving(os.environ["PROGRAM"]):
        manager = signed_in("admin")
        refuse_bad_limits(manager)
        for name in [f"judge{number}" for number in range(50)]:
            manager.call("people/invite", name=name, email=f"{name}@example.com", role="interviewer")
        ids = [it["id"] for it in manager.call("people/list") if it["id"] != manager.id]
        for title, judge_ids in spreads(ids):
            staff(manager, title, judge_ids)
