#!/usr/bin/env python3
"""Tries Back and Forward in a Chromium that restores the old page without loading it again.

A page test can't, since its `back()` always loads the page afresh.
"""
import contextlib
import functools
import http.server
import itertools
import json
import os
import shutil
import signal
import subprocess
import tempfile
import threading
import time

SPIT = "/?beach=spit&day=3"
REAL_DAY = [22, 9, 11, 13, 15, 14, 9, 6]

# This runs before each page. It speeds time up, and notes whether the page has been restored.
PRELUDE = """{
  const speed = 12, timeout = setTimeout, frame = requestAnimationFrame
  window.setTimeout = (run, ms = 0, ...rest) => timeout(run, ms / speed, ...rest)
  window.requestAnimationFrame = run => frame(now => run(now * speed))
  addEventListener("pageshow", event => window.shown = event.persisted ? "restored" : "loaded")
  addEventListener("pagehide", () => window.shown = null)
  window.texts = css => [...document.querySelectorAll(css)].map(it => it.textContent.trim())
  window.button = label => [...document.querySelectorAll("button")].find(it =>
    (it.ariaLabel ?? it.textContent) == label && !it.disabled && it.ariaDisabled != "true")
  window.markedPlace = () =>
    Math.round(document.querySelector(".target").transform.baseVal[0].matrix.e / 48)
  window.brakeAt = place => new Promise(function watch(done) {
    if (button("Brake!") && markedPlace() == place) done(button("Brake!").click())
    else frame(() => watch(done))
  })
}"""


class Tab:
    """One tab of a Chromium that reads commands from one pipe, and answers on the other."""

    def __init__(self, commands, answers, origin):
        self.commands, self.answers, self.origin = commands, answers, origin
        self.unread, self.session, self.sent = b"", None, 0
        target = self.send("Target.createTarget", url="about:blank")["targetId"]
        self.session = self.send("Target.attachToTarget", targetId=target, flatten=True)["sessionId"]
        self.send("Page.enable")
        self.send("Emulation.setEmulatedMedia", features=[{"name": "prefers-reduced-motion", "value": "reduce"}])
        self.send("Page.addScriptToEvaluateOnNewDocument", source=PRELUDE)

    def send(self, method, **params):
        self.sent += 1
        session = {"sessionId": self.session} if self.session else {}
        command = {"id": self.sent, "method": method, "params": params, **session}
        self.commands.write(json.dumps(command).encode() + b"\0")
        while True:
            while b"\0" not in self.unread:
                more = self.answers.read(65536)
                assert more, "Chromium has gone"
                self.unread += more
            text, self.unread = self.unread.split(b"\0", 1)
            answer = json.loads(text)
            if answer.get("id") == self.sent:
                if "error" in answer:
                    raise ConnectionError(answer["error"])
                return answer["result"]

    def run(self, code):
        answer = self.send("Runtime.evaluate", expression=code, awaitPromise=True, returnByValue=True)
        assert "exceptionDetails" not in answer, answer
        return answer["result"].get("value")

    def wait_until(self, condition):
        deadline = time.monotonic() + 60
        while time.monotonic() < deadline:
            # Between two pages, there's none to ask.
            with contextlib.suppress(ConnectionError):
                if self.run(f"Boolean(window.shown && ({condition}))"):
                    return
            time.sleep(0.01)
        raise TimeoutError(f"{condition} never held of: {self.run('document.body.innerText')}")

    def visit(self, address):
        self.run("window.shown = null")
        self.send("Page.navigate", url=self.origin + address)
        self.wait_until("button('Start the day')")

    def go(self, steps):
        """Goes back or forward, and waits for the restored page's first frame."""
        self.run(f"window.shown = null; history.go({steps})")
        self.wait_until("true")
        assert self.run("shown") == "restored", "Chromium loaded the page again"
        self.run("new Promise(requestAnimationFrame)")

    def begin(self, address):
        """Opens the page with no game or record saved, and at the quickest pace."""
        self.visit("/?day=1")
        self.run("localStorage.clear()")
        self.visit(address)
        self.press("Runaway")

    def texts(self, css):
        return self.run(f"texts({css!r})")

    def press(self, label):
        self.wait_until(f"button({label!r})")
        self.run(f"button({label!r}).click()")

    def carry_on(self):
        self.press("Carry on")

        # The page waits 0.4 s for the rest of a double press, and this timer ends after its own.
        self.run("new Promise(done => setTimeout(done, 500))")

    def play_hour(self, place):
        self.run(f"brakeAt({place})")
        self.wait_until("button('Next hour') || button('Close up')")

    def play_on(self, places):
        for place in places:
            self.press("Next hour")
            self.play_hour(place)

    def expect_menu(self, offers):
        assert self.texts("#press") == [], f"a game is in play at {self.texts('.conditions strong')}"
        assert self.texts(".carry-on small") == offers, self.texts(".carry-on small")


def carry_on_at_bare_address(tab):
    tab.begin(SPIT)
    tab.press("Start the day")
    tab.play_hour(REAL_DAY[0])
    assert tab.texts(".scores .total") == ["10", "32", "14"]
    tab.visit("/")
    tab.carry_on()


def back_takes_back_no_brake(tab):
    carry_on_at_bare_address(tab)
    tab.play_on(REAL_DAY[1:6])
    tab.go(-1)
    tab.expect_menu(["Pine Spit, day 3, 3 pm"])
    assert tab.run("document.activeElement == button('Carry on')")
    tab.carry_on()
    assert tab.texts(".scores .total") == ["258", "109", "129"]
    tab.play_on(REAL_DAY[6:])
    assert tab.texts(".scores .total") == ["342", "136", "154"]


def back_revives_no_closed_game(tab):
    carry_on_at_bare_address(tab)
    tab.play_on(REAL_DAY[1:])
    tab.press("Close up")
    tab.go(-1)
    tab.expect_menu([])
    assert tab.texts(".record") == ["", "Best: 342 cones", ""]
    assert len(tab.texts("[aria-label='Pine Spit'] .earned")) == 2


def keep_hours(tab, hours):
    game = {"stamp": "a", "beach": "spit", "number": 3, "parkings": [place - 1 for place in REAL_DAY[:hours]]}
    tab.run(f"localStorage.game = {json.dumps(game)!r}")


def ask_to_leave(tab):
    tab.press("Choose a beach")
    tab.wait_until("button('Leave')")


def brake(tab):
    tab.press("Next hour")
    tab.press("Brake!")


# What a page is doing as it's left, having carried on from 3 pm, and the hours played by then.
MOMENTS = {
    "reviewing": (lambda tab: None, 6),
    "rolling": (lambda tab: (tab.press("Next hour"), tab.wait_until("button('Brake!')")), 6),
    "replying": (brake, 7),
    "asking": (ask_to_leave, 6),
}


def meet_fate(tab, fate, hours):
    """Does this to a kept game of so many hours, and returns what the menu should then offer."""
    if fate != "untouched":
        tab.carry_on()
    if fate == "braked":
        brake(tab)
        hours += 1
    elif fate == "left":
        ask_to_leave(tab)
        tab.press("Leave")
        tab.wait_until("button('Start the day')")
    elif fate == "closed":
        for _ in range(hours, 8):
            brake(tab)
        tab.press("Close up")
    return [] if fate in ("left", "closed") else [f"Pine Spit, day 3, {hours - 3} pm"]


def no_restored_page_is_behind_its_game(tab):
    fates = ["untouched", "braked", "left", "closed"]
    for (row, moment), (column, fate) in itertools.product(enumerate(MOMENTS), enumerate(fates)):
        (reach, hours), is_forward = MOMENTS[moment], (row + column) % 2 == 1
        print(f"{'Forward' if is_forward else 'Back'} to {moment}, when the game's been {fate}")
        tab.visit("/?day=1")
        keep_hours(tab, 6)
        tab.visit(SPIT)
        tab.carry_on()
        reach(tab)
        tab.go(-1) if is_forward else tab.visit("/")
        offers = meet_fate(tab, fate, hours)
        tab.go(1 if is_forward else -1)
        tab.expect_menu(offers)
        assert tab.texts("dialog[open]") == []


def a_practice_and_a_closing_are_restored_as_they_were(tab):
    tab.begin(SPIT)
    keep_hours(tab, 8)
    tab.visit("/")
    tab.carry_on()
    for press, shown in [("Close up", "Replay this day"), ("Practice from", "Park")]:
        tab.press(press)
        tab.wait_until(f"button({shown!r})")
        words = tab.texts("main")
        tab.visit("/")
        tab.go(-1)
        assert tab.texts("main") == words


def after_back_a_new_days_failed_brake_spares_the_kept_game(tab):
    carry_on_at_bare_address(tab)
    tab.go(-1)
    tab.run("Storage.prototype.setItem = () => { throw new DOMException('', 'QuotaExceededError') }")
    tab.press("Gull Cove")
    tab.press("Start the day")
    tab.press("Brake!")
    tab.wait_until("button('Dismiss')")
    tab.visit("/")
    tab.expect_menu(["Pine Spit, day 3, 10 am"])


def a_restored_menu_has_heard_of_a_closing(tab):
    tab.begin(SPIT)
    keep_hours(tab, 8)
    tab.visit(SPIT)
    tab.expect_menu(["Pine Spit, day 3, 5 pm"])
    tab.visit("/")
    tab.carry_on()
    tab.press("Close up")
    tab.go(-1)
    tab.expect_menu([])
    assert tab.texts(".record") == ["", "Best: 342 cones", ""]


TESTS = [
    back_takes_back_no_brake,
    back_revives_no_closed_game,
    no_restored_page_is_behind_its_game,
    a_practice_and_a_closing_are_restored_as_they_were,
    after_back_a_new_days_failed_brake_spares_the_kept_game,
    a_restored_menu_has_heard_of_a_closing,
]


class QuietFiles(http.server.SimpleHTTPRequestHandler):
    def log_message(self, *_):
        pass


@contextlib.contextmanager
def open_tab(site):
    names = [os.getenv("CHROME"), os.getenv("CHROME_PATH"), "chromium", "chromium-browser", "google-chrome"]
    program = next(name for name in names if name and shutil.which(name))
    server = http.server.ThreadingHTTPServer(("127.0.0.1", 0), functools.partial(QuietFiles, directory=site))
    threading.Thread(target=server.serve_forever, daemon=True).start()
    with tempfile.TemporaryDirectory(ignore_cleanup_errors=True) as profile:
        # Chromium wants its pipes as files 3 and 4.
        chromium = subprocess.Popen(
            ["sh", "-c", 'exec "$@" 3<&0 4>&1 </dev/null >/dev/null 2>&1', "sh", program,
             "--headless", "--no-sandbox", "--remote-debugging-pipe", "--disable-background-networking",
             "--disable-gpu", "--mute-audio", "--window-size=1280,800", f"--user-data-dir={profile}"],
            stdin=subprocess.PIPE, stdout=subprocess.PIPE, bufsize=0,
        )
        try:
            yield Tab(chromium.stdin, chromium.stdout, f"http://127.0.0.1:{server.server_port}")
        finally:
            chromium.terminate()
            chromium.wait()


def main():
    signal.alarm(600)  # If the page hangs, this ends the script, and Chromium goes with its pipes.
    has_failed = False
    with open_tab(os.environ["SITE"]) as tab:
        for test in TESTS:
            try:
                test(tab)
            except AssertionError as failure:
                print(f"{test.__name__} failed: {failure!r}")
                has_failed = True
    raise SystemExit(has_failed)


if __name__ == "__main__":
    main()
