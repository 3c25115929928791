#!/usr/bin/env python3
"""Takes the largest job through the built server, from requests to an offer's record and warnings.

It has 12 skills with the longest names, and each mark has the longest evidence. Nothing limits the
interviewers, so there are 25, who each mark every skill. Then they're asked up to the highest
limits, and say no in each way. Last come limits that are out of range, the longest link, a scorecard
that has been left with 120 lines for skills that have gone, and the longest names.
"""
import json
from built_server import LONGEST_SKILLS as SKILLS
from built_server import add_candidate, file, invited, open_job, serving, signed_in


def hire(manager, judges):
    ids = [judge.id for judge in judges]
    job = open_job(manager, "Engineer", dict.fromkeys(SKILLS, ids))
    kim = add_candidate(manager, job, "Kim")

    # Everyone marks the first skill blind, so only the earliest mark counts for each of the rest.
    for judge in judges:
        file(judge, kim, SKILLS[:1], "passed")
    seats = [{"person_id": id, "skills": SKILLS[1:]} for id in ids]
    manager.call("requests/ask", candidate_id=kim, seats=seats, due=None)
    for judge in judges:
        file(judge, kim, SKILLS[1:], "failed")
        assert manager.call("follow_ups/plan", candidate_id=kim)["awaited"] == []

    rates = manager.call("pass_rates/of", job_id=job)
    assert [it["team"] for it in rates] == [{"passes": 25, "failures": 0}] + [{"passes": 0, "failures": 1}] * 11

    basis = manager.call("decisions/options", candidate_id=kim)["basis"]
    manager.call("decisions/decide", seen=basis, next="offered", reason="é" * 2000)
    details = manager.call("jobs/one", id=job)["details"]
    renamed = [skill | {"name": f"Skill {skill['id']}"} for skill in details["skills"]]
    manager.call("jobs/update", id=job, change={"was": details, "now": details | {"skills": renamed}})

    options = manager.call("decisions/options", candidate_id=kim)
    record = options["history"][0]["record"]
    assert [len(skill["marks"]) for skill in record] == [25] * 12
    assert [sum(it["is_counted"] for it in skill["marks"]) for skill in record] == [25] + [1] * 11
    assert len(options["since_offer"]) == 24


def say_no(manager, judges):
    ids = [judge.id for judge in judges]
    job = open_job(manager, "Chef", dict.fromkeys(SKILLS, ids), skill_limit=12, request_limit=99)
    seats = [{"person_id": id, "skills": SKILLS} for id in ids]
    *asked, last = [add_candidate(manager, job, "Lee") for _ in range(100)]
    for lee in asked:
        manager.call("requests/ask", candidate_id=lee, seats=seats, due=None)
    assert manager.call("follow_ups/plan", candidate_id=last)["held_up"] == SKILLS
    assert manager.call("board/cards", job_id=job)[-1]["held_up"] == SKILLS

    for lee, way in zip(asked, ["turn_down", "stand_aside"]):
        for judge in judges:
            judge.call(f"opt_outs/{way}", candidate_id=lee, reason="é" * 200)
        assert [it["reason"] for it in manager.call("opt_outs/of", candidate_id=lee)] == ["é" * 200] * 25

    me = judges[0].call("account/me")
    assert me["open_requests"] == 97
    here = me["preferences"]
    judges[0].call("account/update", change={"was": here, "now": here | {"is_away": True}})
    cards = manager.call("board/cards", job_id=job)
    assert [len(card["awaited"]) for card in cards] == [0, 0] + [24] * 97 + [0]


def refuse_bad_limits(manager):
    for limit in [{"skill_limit": 0}, {"skill_limit": 13}, {"request_limit": 0}, {"request_limit": 100}]:
        open_job(manager, "Chef", {"Sauces": []}, status=400, **limit)


def save_the_longest_link(manager):
    job = open_job(manager, "Clerk", {"Filing": []})
    link = "https://x.example/".ljust(1000, "a")
    add_candidate(manager, job, "Pat", link=link)
    for bad, reason in [(link + "a", "too long"), (link[:-1] + "\\", "backslash")]:
        refusal = add_candidate(manager, job, "Pat", status=400, link=bad)
        assert reason in json.dumps(refusal), refusal


def file_with_lost_lines(manager, judge):
    job = open_job(manager, "Editor", dict.fromkeys(SKILLS, [judge.id]))
    sam = add_candidate(manager, job, "Sam")
    lines = [{"skill": f"Gone {at}", "evidence": "é" * 2000} for at in range(120)]
    lines += [{"skill": name, "verdict": "passed", "evidence": "é" * 2000} for name in SKILLS]
    judge.call("scorecards/file", candidate_id=sam, sheet={"lines": lines})
    filed = manager.call("results/of", candidate_id=sam)["scorecards"]
    assert [mark["skill"] for mark in filed[0]["marks"]] == SKILLS


def take_the_longest_names(judges):
    # U+FDFA is the letter whose plain form is longest.
    for number, judge in enumerate(judges):
        was = judge.call("account/me")["preferences"]
        judge.call("account/update", change={"was": was, "now": was | {"name": str(number).ljust(100, "\ufdfa")}})


if __name__ == "__main__":
    with serving():
        admin = signed_in("admin")
        team = [invited(admin, f"judge{number}") for number in range(25)]
        hire(admin, team)
        say_no(admin, team)
        refuse_bad_limits(admin)
        save_the_longest_link(admin)
        file_with_lost_lines(admin, team[0])
        take_the_longest_names(team)
