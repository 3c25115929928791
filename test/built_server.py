"""What the scripts share for starting the built server and calling it. It isn't a test itself."""
import contextlib, http.client, json, os, re, subprocess, time, uuid

PASSWORD = "a-long-password"

# Names for the most skills that a job can have.
SHORT_SKILLS = [f"Skill {number}" for number in range(12)]
LONGEST_SKILLS = [f"{number:02}".ljust(60, "é") for number in range(12)]


class Client:
    cookie = ""

    def call(self, export, status=200, **arguments):
        headers = {"Content-Type": "application/json", "Cookie": self.cookie,
                   "Idempotency-Key": str(uuid.uuid4())}
        link = http.client.HTTPConnection("127.0.0.1", int(os.environ["PORT"]), timeout=60)
        with contextlib.closing(link):
            link.request("POST", f"/_calls/{export}", json.dumps(arguments), headers)
            reply = link.getresponse()
            body = reply.read()
        assert reply.status == status, (export, reply.status, body)
        self.cookie = reply.getheader("Set-Cookie", self.cookie).split(";")[0]
        return json.loads(body)

    def timed_call(self, title, export, **arguments):
        """Prints how long the call took, which has to be under two seconds."""
        began = time.monotonic()
        reply = self.call(export, **arguments)
        seconds = time.monotonic() - began
        print(f"{title}: {seconds:.2f} s")
        assert seconds < 2
        return reply


def logged(pattern):
    for _ in range(3000):
        with open("server.log") as log:
            if found := re.search(pattern, log.read(), re.DOTALL):
                return found
        time.sleep(0.02)
    raise TimeoutError(pattern)


@contextlib.contextmanager
def serving():
    settings = {"ADMIN_EMAIL": "admin@example.com", "ADMIN_PASSWORD": PASSWORD, "SMTP": "log"}
    with open("server.log", "w") as log:
        server = subprocess.Popen([os.environ["PROGRAM"]], env=os.environ | settings, stdout=log, stderr=log)
    try:
        logged("listening on")
        yield
    finally:
        server.terminate()
        server.wait()


def signed_in(name):
    client = Client()
    client.call("account/sign_in", email=f"{name}@example.com", password=PASSWORD)
    client.id = client.call("account/me")["id"]
    return client


def invited(admin, name):
    admin.call("people/invite", name=name, email=f"{name}@example.com", role="interviewer")
    code = logged(rf"{name}@example.com.*?#(\w+)\W")[1]
    Client().call("reset/set_password", code=code, password=PASSWORD)
    return signed_in(name)


def open_job(manager, title, qualified, status=200, **limits):
    """`qualified` has each skill's name, with the ids of those who may judge it."""
    skills = [{"id": at, "name": name, "judge_ids": ids} for at, (name, ids) in enumerate(qualified.items())]
    return manager.call("jobs/open", status, details={"title": title, "skills": skills} | limits)


def add_candidate(manager, job, name, status=200, **profile):
    return manager.call("candidates/add", status, job_id=job, profile={"name": name} | profile)


def in_a_ring(ids):
    """Qualifies 10 of 50 people for each of 12 skills, so that neighboring skills share some."""
    return [[ids[(4 * at + step) % 50] for step in range(10)] for at in range(12)]


def file(judge, candidate, skills, verdict, evidence="é" * 2000):
    lines = [{"skill": skill, "verdict": verdict, "evidence": evidence} for skill in skills]
    judge.call("scorecards/file", candidate_id=candidate, sheet={"lines": lines})
