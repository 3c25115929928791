#!/usr/bin/env python3
"""Checks in Chromium that signing out leaves none of a half-written scorecard in its storage.

A scene sees only the keys of whoever is signed in. This reads all of the site's storage, with the
copy that Stet keeps in IndexedDB. It's skipped if there's no Chromium.
"""
import json, os, shutil, subprocess, sys, tempfile, time
from built_server import PASSWORD, add_candidate, invited, open_job, serving, signed_in

# Names the stores that have the text.
FIND_TEXT = """(async () => {
  const done = request => new Promise(resolve => request.onsuccess = () => resolve(request.result))
  const read = async value => value instanceof Blob ? value.text()
    : value instanceof Object ? Promise.all([...value.values?.() ?? Object.values(value)].map(read))
    : value
  const stores = [["local", {...localStorage}], ["session", {...sessionStorage}]]
  for (const {name} of await indexedDB.databases()) {
    const db = await done(indexedDB.open(name))
    for (const store of db.objectStoreNames) {
      stores.push(["indexed", await read(await done(db.transaction(store).objectStore(store).getAll()))])
    }
    db.close()
  }
  return stores.filter(it => JSON.stringify(it[1]).includes("Keen.")).map(it => it[0])
})()"""


class Browser:
    """Speaks the DevTools protocol, which Chromium reads at descriptor 3 and writes at 4."""

    def __init__(self, program, profile):
        flags = ["--headless", "--remote-debugging-pipe", f"--user-data-dir={profile}"]
        if os.getuid() == 0:
            flags.append("--no-sandbox")  # It won't start as root otherwise.
        command = ["sh", "-c", 'exec "$@" 3<&0 4>&1 >/dev/null 2>&1', "sh", program, *flags]
        self.process = subprocess.Popen(command, stdin=subprocess.PIPE, stdout=subprocess.PIPE, bufsize=0)
        self.unread, self.number = b"", 0

    def send(self, method, tab=None, **params):
        self.number += 1
        message = {"id": self.number, "method": method, "params": params}
        self.process.stdin.write(json.dumps(message | ({"sessionId": tab} if tab else {})).encode() + b"\0")
        while True:
            while b"\0" not in self.unread:
                self.unread += self.process.stdout.read(1 << 16) or sys.exit("Chromium has stopped")
            text, self.unread = self.unread.split(b"\0", 1)
            if (reply := json.loads(text)).get("id") == self.number:
                return reply.get("result", {})

    def open(self, path):
        target = self.send("Target.createTarget", url=f"http://127.0.0.1:{os.environ['PORT']}{path}")
        return self.send("Target.attachToTarget", flatten=True, **target)["sessionId"]

    def until(self, tab, code):
        for _ in range(300):
            reply = self.send("Runtime.evaluate", tab, expression=code, awaitPromise=True)
            if reply.get("result", {}).get("value") is True:
                return
            time.sleep(0.1)
        raise TimeoutError(code, reply)

    def use(self, tab, label, action):
        # The server draws the first screen, and a press may be dropped until the script takes over.
        is_live = "document.readyState == 'complete' && !document.getElementById('first-draw')"
        control = f"""[...document.querySelectorAll("button, input, textarea")]
          .find(it => (it.labels[0] ?? it).innerText.trim() == "{label}")"""
        self.until(tab, f"{is_live} && ({control}.{action}(), true)")

    def type(self, tab, label, text):
        self.use(tab, label, "focus")
        self.send("Input.insertText", tab, text=text)


def write_and_sign_out(browser, scorecard, is_from_another_tab):
    tab = browser.open(scorecard)
    browser.type(tab, "Email", "ann@example.com")
    browser.type(tab, "Password", PASSWORD)
    browser.use(tab, "Sign in", "click")
    browser.type(tab, "Overall impression", "Keen.")
    browser.until(tab, f"{FIND_TEXT}.then(it => it.includes('local') && it.includes('indexed'))")

    last = browser.open("/") if is_from_another_tab else tab
    browser.use(last, "Sign out", "click")
    for each in (last, tab):
        browser.until(each, "!!document.querySelector('[type=password]')")
        browser.until(each, f"{FIND_TEXT}.then(it => it.length == 0)")


chromium = os.environ.get("CHROME") or shutil.which("chromium")
if not chromium:
    print("Skipped, since there's no Chromium.")
    sys.exit()

# The scripts all start at once. Beside a second Chromium, play.sh can fail to remove its profile.
time.sleep(15)

with serving():
    admin = signed_in("admin")
    job = open_job(admin, "Engineer", {"Coding": [invited(admin, "ann").id]})
    kim = add_candidate(admin, job, "Kim")
    for is_from_another_tab in (False, True):
        with tempfile.TemporaryDirectory(ignore_cleanup_errors=True) as profile:
            browser = Browser(chromium, profile)
            try:
                write_and_sign_out(browser, f"/candidates/{kim}/scorecard", is_from_another_tab)
            finally:
                browser.process.terminate()
                browser.process.wait()
