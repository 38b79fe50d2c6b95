#!/usr/bin/env python3
# Leaves unsaved work in a real browser, ends the session, and looks through all that the site has
# stored there. A scene can't, since it sees only the keys of whoever is signed in.
import json, os, pathlib, re, shutil, subprocess, sys, time, urllib.request

URL = os.environ["URL"]
SECRET = "Cash truck"


def until(what, condition):
    deadline = time.monotonic() + 30
    while time.monotonic() < deadline:
        if result := condition():
            return result
        time.sleep(0.05)
    sys.exit(f"Gave up waiting until {what}.")


class Browser:
    """Chromium, which reads DevTools commands from its file 3 and replies on its file 4."""

    def __init__(self, path):
        flags = ["--headless", "--no-sandbox", "--remote-debugging-pipe", "--user-data-dir=profile"]
        self.process = subprocess.Popen(
            ["sh", "-c", 'exec "$@" 3<&0 4>&1 >/dev/null 2>&1', "-", path, *flags],
            stdin=subprocess.PIPE, stdout=subprocess.PIPE, bufsize=0,
        )
        self.unread, self.last_id = b"", 0

    def send(self, method, session={}, **params):
        self.last_id += 1
        command = {"id": self.last_id, "method": method, "params": params, **session}
        self.process.stdin.write(json.dumps(command).encode() + b"\0")
        while True:
            while b"\0" not in self.unread:
                self.unread += self.process.stdout.read(1 << 16) or sys.exit("Chromium has gone.")
            message, self.unread = self.unread.split(b"\0", 1)
            if (reply := json.loads(message)).get("id") == self.last_id:
                return reply.get("result", {})


READ_EVERYTHING = """(async () => {
  const done = request => new Promise(resolve => request.onsuccess = () => resolve(request.result))
  const all = [{...localStorage}, {...sessionStorage}, history.state, name, document.cookie]
  all.push(document.documentElement.outerHTML)
  all.push([...document.querySelectorAll("input, textarea")].map(field => field.value))
  for (const {name} of await indexedDB.databases()) {
    const db = await done(indexedDB.open(name))
    for (const store of db.objectStoreNames) {
      all.push(await done(db.transaction(store).objectStore(store).getAll()))
    }
    db.close()
  }
  for (const name of await caches.keys()) {
    for (const reply of await (await caches.open(name)).matchAll()) all.push(await reply.text())
  }
  return JSON.stringify(all)
})()"""


class Tab:
    def __init__(self, browser, path):
        self.browser = browser
        self.id = browser.send("Target.createTarget", url=URL + path, newWindow=True)["targetId"]
        self.session = browser.send("Target.attachToTarget", targetId=self.id, flatten=True)

    def send(self, method, **params):
        return self.browser.send(method, self.session, **params)

    def run(self, script):
        """Returns None if the script throws, or the page is being replaced."""
        reply = self.send("Runtime.evaluate", expression=script, awaitPromise=True)
        return reply.get("result", {}).get("value")

    def use(self, label, script):
        """Runs the script on `it`, the control that has this label or id, once there is one."""
        until(f"there's a control for '{label}'", lambda: self.run(f"""(() => {{
          // A screen that the server drew may drop a press until the page's script has taken over.
          if (document.readyState != "complete" || document.body.ariaBusy) return false
          const found = [...document.querySelectorAll("button:enabled, a, label")].find(it =>
            it.checkVisibility({{visibilityProperty: true}})
              && [it.id, it.ariaLabel, it.innerText.split("\\n")[0]].includes({json.dumps(label)}))
          const it = found.control ?? found;
          {script}
          return true
        }})()"""))

    def click(self, *labels):
        for label in labels:
            self.use(label, "it.click()")

    def type(self, label, text):
        self.use(label, "it.focus(); it.select()")
        self.send("Input.insertText", text=text)

    def wait_for(self, text):
        until(f"the page says '{text}'", lambda: text in (self.run("document.body.innerText") or ""))

    def sign_in(self, name):
        self.type("Email", f"{name}@example.com")
        self.type("Password", "a-password")
        self.click("Sign in")
        self.wait_for("Announcements")

    def sign_out(self):
        self.click("Sign out")
        self.wait_for("Welcome")

    def has_secret(self):
        return SECRET in until("the tab can be read", lambda: self.run(READ_EVERYTHING))

    def close(self):
        self.browser.send("Target.closeTarget", targetId=self.id)


def add_people(browser):
    office = Tab(browser, "/people")
    office.sign_in("admin")
    for count, role in enumerate(["agents_lead", "manager", "colleague"]):
        office.type("Their name", role)
        office.type("Their email", f"{role}@example.com")
        office.use("Their role", f"it.value = '{role}'")
        office.click("Invite")
        links = until("it's mailed", lambda: re.findall(r"/reset#\w+", open("log").read())[count:])
        tab = Tab(browser, links[0])
        tab.type("Password", "a-password")
        tab.click("Set password")
        tab.wait_for("Your password has been set.")
        tab.close()
    office.sign_out()
    return office


def type_points(browser):
    tab = Tab(browser, "/points")
    tab.click("hour-128")
    tab.type("Reason", SECRET)
    tab.click("Set points")
    tab.wait_for("Sat 08:00–09:00")
    return tab


def type_limits(browser):
    tab = Tab(browser, "/ranking")
    tab.click("Set limits")
    tab.type("Reason for the limits", SECRET)
    return tab


def type_announcement(browser):
    tab = Tab(browser, "/ranking")
    tab.click("hour-128")
    tab.wait_for("Ranked 129")
    tab.click("Announce this window")
    tab.type("Why not the least painful window?", SECRET)
    tab.type("Message for everyone (optional)", "Balances are safe.")
    return tab


def check(browser, desk, name, work, signs_out):
    desk.sign_in(name)
    tabs = {place: work(browser) for place in ["open", "elsewhere", "closed"]}
    assert all(tab.has_secret() for tab in tabs.values())
    time.sleep(1)  # The page stores typing once it pauses.
    tabs.pop("closed").close()

    # None of the page's code runs at this address, so that tab doesn't hear of a sign-out.
    tabs["elsewhere"].send("Page.navigate", url=URL + "/healthz")

    def expect_nothing(moment):
        for place, tab in tabs.items():
            what = f"nothing of {work.__name__} is in the tab that's {place}, {moment}"
            until(what, lambda: not tab.has_secret())

    if signs_out:
        desk.sign_out()
        expect_nothing("after a sign-out")
    else:
        browser.send("Storage.clearCookies")  # as when the session's cookie expires
        desk.run("document.querySelector('a.me')?.click()")  # It finds out at its next request.

    desk.sign_in("colleague")
    expect_nothing("after a colleague signs in")
    tabs["elsewhere"].run("history.back()")
    tabs["elsewhere"].wait_for("Ask an admin for a role.")
    expect_nothing("after Back")
    for tab in tabs.values():
        tab.close()
    desk.sign_out()


def is_serving():
    try:
        return urllib.request.urlopen(URL + "/healthz")
    except OSError:
        return None


def main():
    names = [os.environ.get("CHROME_PATH", "chromium"), "chromium-browser", "google-chrome"]
    path = next(filter(None, map(shutil.which, names)), None)
    if not path:
        with open(os.environ["SKIP_FILE"], "w") as reason:
            reason.write("It needs Chromium.")
        return

    settings = {"SMTP": "log", "ADMIN_EMAIL": "admin@example.com", "ADMIN_PASSWORD": "a-password"}
    server = subprocess.Popen(os.environ["PROGRAM"], env=os.environ | settings, stderr=open("log", "w"))
    browser = Browser(path)
    try:
        until("the server is up", is_serving)
        desk = add_people(browser)
        for signs_out in [True, False]:
            check(browser, desk, "agents_lead", type_points, signs_out)
            check(browser, desk, "manager", type_limits, signs_out)
            check(browser, desk, "manager", type_announcement, signs_out)
    finally:
        for process in [browser.process, server]:
            process.terminate()
            process.wait()

    # Chromium saves what was in a tab's fields, in UTF-16, so that it can reopen the tab.
    for saved in pathlib.Path("profile/Default/Sessions").iterdir():
        assert SECRET.encode("utf-16-le") not in saved.read_bytes(), "The browser saved a field."


main()
