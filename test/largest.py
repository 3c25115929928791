#!/usr/bin/env python3
"""Takes the largest job through the built server, from requests to an offer's record and warnings.

It has 12 skills with the longest names, and each mark has the longest evidence. Nothing limits the
interviewers, so there are 25, who each mark every skill. Then they're asked up to the highest
limits, and say no in each way. Last come the longest link and names, and a scorecard that has been
left with 120 lines for skills that have gone.
"""
import contextlib, http.client, json, os, re, subprocess, time, uuid

PASSWORD = "a-long-password"
SKILLS = [f"{number:02}".ljust(60, "é") for number in range(12)]


class Client:
    cookie = ""

    def call(self, export, status=200, **arguments):
        headers = {"Content-Type": "application/json", "Cookie": self.cookie,
                   "Idempotency-Key": str(uuid.uuid4())}
        link = http.client.HTTPConnection("127.0.0.1", int(os.environ["PORT"]), timeout=60)
        with contextlib.closing(link):
            link.request("POST", f"/_calls/{export}", json.dumps(arguments), headers)
            reply = link.getresponse()
            body = reply.read()
        assert reply.status == status, (export, reply.status, body)
        self.cookie = reply.getheader("Set-Cookie", self.cookie).split(";")[0]
        return json.loads(body)


def logged(pattern):
    for _ in range(3000):
        with open("server.log") as log:
            if found := re.search(pattern, log.read(), re.DOTALL):
                return found
        time.sleep(0.02)
    raise TimeoutError(pattern)


@contextlib.contextmanager
def serving(program):
    settings = {"ADMIN_EMAIL": "admin@example.com", "ADMIN_PASSWORD": PASSWORD, "SMTP": "log"}
    with open("server.log", "w") as log:
        server = subprocess.Popen([program], env=os.environ | settings, stdout=log, stderr=log)
    try:
        logged("listening on")
        yield
    finally:
        server.terminate()
        server.wait()


def signed_in(name):
    client = Client()
    client.call("account/sign_in", email=f"{name}@example.com", password=PASSWORD)
    client.id = client.call("account/me")["id"]
    return client


def invited(admin, name):
    admin.call("people/invite", name=name, email=f"{name}@example.com", role="interviewer")
    code = logged(rf"{name}@example.com.*?#(\w+)\W")[1]
    Client().call("reset/set_password", code=code, password=PASSWORD)
    return signed_in(name)


def file(judge, candidate, skills, verdict, evidence="é" * 2000):
    lines = [{"skill": skill, "verdict": verdict, "evidence": evidence} for skill in skills]
    judge.call("scorecards/file", candidate_id=candidate, sheet={"lines": lines})


def hire(manager, judges):
    ids = [judge.id for judge in judges]
    skills = [{"id": at, "name": name, "judge_ids": ids} for at, name in enumerate(SKILLS)]
    job = manager.call("jobs/open", details={"title": "Engineer", "skills": skills})
    kim = manager.call("candidates/add", job_id=job, profile={"name": "Kim"})

    # Everyone marks the first skill blind, so only the earliest mark counts for each of the rest.
    for judge in judges:
        file(judge, kim, SKILLS[:1], "passed")
    seats = [{"person_id": id, "skills": SKILLS[1:]} for id in ids]
    manager.call("requests/ask", candidate_id=kim, seats=seats, due=None)
    for judge in judges:
        file(judge, kim, SKILLS[1:], "failed")
        assert manager.call("follow_ups/plan", candidate_id=kim)["awaited"] == []

    rates = manager.call("pass_rates/of", job_id=job)
    assert [it["team"] for it in rates] == [{"passes": 25, "failures": 0}] + [{"passes": 0, "failures": 1}] * 11

    basis = manager.call("decisions/options", candidate_id=kim)["basis"]
    manager.call("decisions/decide", seen=basis, next="offered", reason="é" * 2000)
    details = manager.call("jobs/one", id=job)["details"]
    renamed = [skill | {"name": f"Skill {skill['id']}"} for skill in skills]
    manager.call("jobs/update", id=job, change={"was": details, "now": details | {"skills": renamed}})

    options = manager.call("decisions/options", candidate_id=kim)
    record = options["history"][0]["record"]
    assert [len(skill["marks"]) for skill in record] == [25] * 12
    assert [sum(it["is_counted"] for it in skill["marks"]) for skill in record] == [25] + [1] * 11
    assert len(options["since_offer"]) == 24


def say_no(manager, judges):
    ids = [judge.id for judge in judges]
    skills = [{"id": at, "name": name, "judge_ids": ids} for at, name in enumerate(SKILLS)]
    details = {"title": "Chef", "skills": skills, "skill_limit": 12, "request_limit": 99}
    job = manager.call("jobs/open", details=details)
    seats = [{"person_id": id, "skills": SKILLS} for id in ids]
    *asked, last = [manager.call("candidates/add", job_id=job, profile={"name": "Lee"}) for _ in range(100)]
    for lee in asked:
        manager.call("requests/ask", candidate_id=lee, seats=seats, due=None)
    assert manager.call("follow_ups/plan", candidate_id=last)["held_up"] == SKILLS
    assert manager.call("board/cards", job_id=job)[-1]["held_up"] == SKILLS

    for lee, way in zip(asked, ["turn_down", "stand_aside"]):
        for judge in judges:
            judge.call(f"opt_outs/{way}", candidate_id=lee, reason="é" * 200)
        assert [it["reason"] for it in manager.call("opt_outs/of", candidate_id=lee)] == ["é" * 200] * 25

    me = judges[0].call("account/me")
    assert me["open_requests"] == 97
    here = me["preferences"]
    judges[0].call("account/update", change={"was": here, "now": here | {"is_away": True}})
    cards = manager.call("board/cards", job_id=job)
    assert [len(card["awaited"]) for card in cards] == [0, 0] + [24] * 97 + [0]


def stretch(manager, judges):
    skills = [{"id": at, "name": name, "judge_ids": [judges[0].id]} for at, name in enumerate(SKILLS)]
    job = manager.call("jobs/open", details={"title": "Clerk", "skills": skills})
    link = "https://x.example/".ljust(1000, "a")
    pat = manager.call("candidates/add", job_id=job, profile={"name": "Pat", "link": link})
    for bad, reason in [(link + "a", "too long"), (link[:-1] + "\\", "backslash")]:
        refusal = manager.call("candidates/add", 400, job_id=job, profile={"name": "Pat", "link": bad})
        assert reason in json.dumps(refusal), refusal

    lines = [{"skill": f"Gone {at}", "evidence": "é" * 2000} for at in range(120)]
    lines += [{"skill": name, "verdict": "passed", "evidence": "é" * 2000} for name in SKILLS]
    judges[0].call("scorecards/file", candidate_id=pat, sheet={"lines": lines})
    filed = manager.call("results/of", candidate_id=pat)["scorecards"]
    assert [mark["skill"] for mark in filed[0]["marks"]] == SKILLS

    # U+FDFA is the letter whose plain form is longest.
    for number, judge in enumerate(judges):
        was = judge.call("account/me")["preferences"]
        judge.call("account/update", change={"was": was, "now": was | {"name": str(number).ljust(100, "\ufdfa")}})


if __name__ == "__main__":
    with serving(os.environ["PROGRAM"]):
        admin = signed_in("admin")
        team = [invited(admin, f"judge{number}") for number in range(25)]
        hire(admin, team)
        say_no(admin, team)
        stretch(admin, team)
