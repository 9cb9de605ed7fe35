#!/usr/bin/env python3
"""Times the built page in Chromium with 5,000 people, which a page test's own clock can't do."""
import datetime, fcntl, functools, http.server, json, os, random, shutil, subprocess, sys
import tempfile, threading, time

PEOPLE = 5_000
KEY_SECONDS = 0.5
TABLE_SECONDS = 5
LIMITS = [100_000, 50_000, 25_000, 10_000, 5_000, 2_000]


def march(day):
    return str(datetime.date(2027, 3, 1) + datetime.timedelta(day - 1))


def company():
    """Each manager has six reports. Everyone is away for ten days, and 70% have a handoff."""
    dice = random.Random(1)
    word = lambda: "".join(dice.choices("abcdefghijklmnopqrstuvwxyz", k=7)).title()
    people, levels = [], []
    for id in range(PEOPLE):
        manager = (id - 1) // 6 if id else None
        levels.append(levels[manager] + 1 if id else 0)
        first = dice.randint(-8, 31)
        days = {"first": march(first), "last": march(first + 9)}
        stand_in = (id + dice.randrange(1, PEOPLE)) % PEOPLE
        people.append({
            "id": id,
            "name": f"{word()} {word()}",
            "manager": manager,
            "limit": LIMITS[levels[id]],
            "absences": [{"days": days, "reason": "vacation"}],
            "handoffs": [{"stand_in": stand_in, "days": days}] if dice.random() < 0.7 else [],
        })
    return people


class Page:
    """A tab, driven over Chromium's debugging pipe."""

    def __init__(self, chromium, folder):
        (their_in, self.to), (ours, their_out) = os.pipe(), os.pipe()

        def connect():
            for place, end in enumerate([fcntl.fcntl(it, fcntl.F_DUPFD, 10) for it in (their_in, their_out)]):
                os.dup2(end, 3 + place)

        flags = ["--headless", "--no-sandbox", "--remote-debugging-pipe", "--lang=en-US"]
        self.process = subprocess.Popen(
            [chromium, *flags, "--window-size=1400,900", f"--user-data-dir={folder}/profile"],
            preexec_fn=connect, close_fds=False, stderr=subprocess.DEVNULL)
        os.close(their_out)
        self.replies, self.unread, self.sent, self.session = ours, b"", 0, {}
        target = self.call("Target.createTarget", url="about:blank")
        self.session = self.call("Target.attachToTarget", **target, flatten=True)

    def call(self, method, **params):
        self.sent += 1
        message = {"id": self.sent, "method": method, "params": params, **self.session}
        os.write(self.to, json.dumps(message).encode() + b"\0")
        while True:
            while b"\0" not in self.unread:
                self.unread += os.read(self.replies, 1 << 16) or sys.exit("Chromium has gone")
            text, self.unread = self.unread.split(b"\0", 1)
            reply = json.loads(text)
            if reply.get("id") == self.sent:
                return reply["result"]

    def run(self, code):
        reply = self.call("Runtime.evaluate", expression=code, awaitPromise=True, returnByValue=True)
        assert "exceptionDetails" not in reply, reply
        return reply["result"].get("value")

    def texts(self, selector):
        return self.run(f"[...document.querySelectorAll({selector!r})].map(it => it.textContent)")

    def wait_for(self, selector):
        deadline = time.monotonic() + 60
        while not self.texts(selector):
            assert time.monotonic() < deadline, f"{selector} never came"
            time.sleep(0.02)

    def focus(self, selector):
        self.run(f"document.querySelector({selector!r}).focus()")

    def press(self, key, code=0):
        """Returns once the key's effect has been painted."""
        text = {"Enter": "\r"}.get(key, key if len(key) == 1 else "")
        self.call("Input.dispatchKeyEvent", type="keyDown", key=key, text=text, windowsVirtualKeyCode=code)
        self.call("Input.dispatchKeyEvent", type="keyUp", key=key, windowsVirtualKeyCode=code)
        self.run("new Promise(done => requestAnimationFrame(() => setTimeout(done)))")

    def close(self):
        self.session = {}
        self.call("Browser.close")
        self.process.wait()


def timed(what, limit, action):
    start = time.monotonic()
    action()
    took = time.monotonic() - start
    print(f"{took:5.2f} s  {what}", flush=True)
    assert took <= limit, f"{what} took {took:.2f} s, and may take {limit}"


def type_into(page, label, text):
    page.focus(f'input[aria-label="{label}"]')
    page.run("document.activeElement.select()")
    for key in text:
        timed(f"{key!r} in {label}", KEY_SECONDS, lambda: page.press(key))


def open_file(page, path):
    page.wait_for(".signature")
    field = page.call("Runtime.evaluate", expression="document.querySelector('input[type=file]')")
    page.call("DOM.setFileInputFiles", files=[path], objectId=field["result"]["objectId"])
    page.wait_for(".request:not(:has(.stories))")
    page.run(f"""{{
      const date = document.querySelector('input[type=date]')
      date.value = '{march(1)}'
      for (const name of ['input', 'change']) date.dispatchEvent(new Event(name, {{ bubbles: true }}))
    }}""")


def press_on(page, selector, key, code):
    page.focus(selector)
    timed(f"{key} on {selector}", KEY_SECONDS, lambda: page.press(key, code))


def change_request(page, name, then):
    """Uses each control that changes the request, and calls `then` after each."""
    for change in [
        lambda: type_into(page, "Amount", "999999"),
        lambda: type_into(page, "Who’s asking", name),
        lambda: press_on(page, ":focus", "Tab", 9),
        lambda: press_on(page, ".day[aria-pressed=true]", "ArrowRight", 39),
        lambda: press_on(page, "[aria-label='Four weeks later']", "Enter", 13),
        lambda: press_on(page, "[aria-label='Four weeks earlier']", "Enter", 13),
        lambda: press_on(page, "input[type=date]", "ArrowUp", 38),
        lambda: press_on(page, "input[type=date]", "ArrowDown", 40),
        lambda: type_into(page, "Amount", "24000"),
    ]:
        change()
        then()


def check(page, name):
    def choose_everyone():
        press_on(page, "[role=tab]:nth-of-type(2)", "Enter", 13)
        page.wait_for("tbody b")

    def wait_for_table():
        timed("the table, from the last key", TABLE_SECONDS, lambda: page.wait_for("tbody b"))

    change_request(page, name, then=lambda: None)
    timed("the table, from choosing Everyone", TABLE_SECONDS, choose_everyone)
    change_request(page, name, then=wait_for_table)
    assert page.texts(".everyone h2")[0].startswith("If each person asked for $24,000 ")

    rows = list(zip(page.texts("tbody b"), page.texts("tbody td:nth-child(4)")))
    for name, signer in rows[::6]:
        page.focus('input[aria-label="Who’s asking"]')
        page.run("document.activeElement.select()")
        page.call("Input.insertText", text=name)
        page.press("Enter", 13)
        assert page.texts(".slip .for") == [f"for {name}"]
        assert page.texts(".signature") == [{"Nobody": "Nobody can sign"}.get(signer, signer)]


class Quiet(http.server.SimpleHTTPRequestHandler):
    def log_message(self, *_):
        pass


def main():
    chromium = os.environ.get("CHROME_PATH") or shutil.which("chromium") or sys.exit("no Chromium")
    files = functools.partial(Quiet, directory=os.environ["SITE"])
    server = http.server.ThreadingHTTPServer(("127.0.0.1", 0), files)
    threading.Thread(target=server.serve_forever, daemon=True).start()
    with tempfile.TemporaryDirectory(ignore_cleanup_errors=True) as folder:
        week = ["monday", "tuesday", "wednesday", "thursday", "friday"]
        people = sorted(company(), key=lambda person: person["name"])
        with open(f"{folder}/chart.json", "w") as file:
            json.dump({"people": people, "schedule": {"week": week}}, file)
        page = Page(chromium, folder)
        try:
            page.call("Page.navigate", url=f"http://127.0.0.1:{server.server_port}/")
            open_file(page, file.name)
            check(page, people[-1]["name"][:6])
        finally:
            page.close()


if __name__ == "__main__":
    main()
