#!/usr/bin/env python3
"""Times a manager's board on the built server, before and after asking every panel in turn.

Each job has 300 candidates and 12 skills, each with 10 of 50 colleagues qualified, and limits of 3
skills and 5 requests. The search for a panel depends on who is qualified for what, so that varies.
"""
import collections, random
from built_server import SHORT_SKILLS, add_candidate, in_a_ring, open_job, serving, signed_in


def spreads(ids):
    chance = random.Random(1)
    yield "at random", [chance.sample(ids, 10) for _ in range(12)]
    yield "in a ring", in_a_ring(ids)
    for seniors in [7, 10]:
        rest = 10 - seniors
        yield f"{seniors} seniors", [ids[:seniors] + ids[10 + rest * at:][:rest] for at in range(12)]


def staff(manager, title, judge_ids):
    job = open_job(manager, title, dict(zip(SHORT_SKILLS, judge_ids)), skill_limit=3, request_limit=5)
    for number in range(300):
        add_candidate(manager, job, f"Candidate {number}")

    cards = manager.timed_call(f"{title}, before", "board/cards", job_id=job)
    assert len(cards) == 300 and all(len(card["suggested"]) >= 4 for card in cards)
    for card in cards:
        panel = manager.call("follow_ups/plan", candidate_id=card["id"])["suggested"]
        assert all(len(it["skills"]) <= 3 for it in panel)
        seats = [{"person_id": it["person_id"], "skills": it["skills"]} for it in panel]
        manager.call("requests/ask", candidate_id=card["id"], seats=seats, due=None)

    cards = manager.timed_call(f"{title}, after", "board/cards", job_id=job)
    held = collections.Counter(name for card in cards for name in card["awaited"])
    assert set(held.values()) == {5} and len(held) == len(set().union(*judge_ids))
    assert not any(card["suggested"] for card in cards) and cards[-1]["lane"] == "needs_panel"


if __name__ == "__main__":
    with serving():
        manager = signed_in("admin")
        for name in [f"judge{number}" for number in range(50)]:
            manager.call("people/invite", name=name, email=f"{name}@example.com", role="interviewer")
        ids = [it["id"] for it in manager.call("people/list") if it["id"] != manager.id]
        for title, judge_ids in spreads(ids):
            staff(manager, title, judge_ids)
