#!/usr/bin/env python3
"""Loads the built site in two tabs at once. A page test can only load one after the other."""
import functools, http.server, json, os, shutil, subprocess, sys, tempfile, threading, time

ROUNDS = int(os.environ.get("ROUNDS", 12))
MOVED = "document.body.innerText.includes('The game has moved')"
FIGURES = "[...document.querySelectorAll('.purse, .lessons h2')].map(it => it.textContent)"
WITH_SHED = ["£200", "Lessons 1 of 8"]

# This holds a tab up just after it has read the game, until the script lets it go on.
STALL_AFTER_READING = """
    const getItem = Storage.prototype.getItem
    Storage.prototype.getItem = function (key) {
      const text = getItem.call(this, key)
      if (key == 'game') {
        Storage.prototype.getItem = getItem
        const request = new XMLHttpRequest()
        request.open('POST', '/stall', false)
        request.send()
      }
      return text
    }"""
has_stalled, may_go_on = threading.Event(), threading.Event()


class Chromium:
    """Drives Chromium through the DevTools protocol, which it reads at 3 and writes at 4."""

    def __init__(self, profile):
        program = os.environ.get("CHROME_PATH") or shutil.which("chromium") or "google-chrome"
        self.process = subprocess.Popen(
            ["sh", "-c", 'exec "$@" 3<&0 4>&1 >/dev/null 2>&1', "sh", program, "--headless",
             "--no-sandbox", "--disable-gpu", "--remote-debugging-pipe",
             f"--user-data-dir={profile}"],
            stdin=subprocess.PIPE, stdout=subprocess.PIPE)
        self.last_id, self.unread = 0, b""

    def send(self, method, session=None, **params):
        self.last_id += 1
        message = {"id": self.last_id, "method": method, "params": params}
        if session:
            message["sessionId"] = session
        self.process.stdin.write(json.dumps(message).encode() + b"\0")
        self.process.stdin.flush()

    def call(self, method, session=None, **params):
        self.send(method, session, **params)
        while True:
            while b"\0" not in self.unread:
                self.unread += self.process.stdout.read1() or sys.exit("Chromium has gone")
            text, self.unread = self.unread.split(b"\0", 1)
            if (reply := json.loads(text)).get("id") == self.last_id:
                return reply.get("result", {})


class Tab:
    def __init__(self, browser, context, address):
        self.browser, self.address = browser, address
        target = browser.call(
            "Target.createTarget", url="about:blank", browserContextId=context, newWindow=True)
        self.session = browser.call("Target.attachToTarget", flatten=True, **target)["sessionId"]
        self.call("Page.enable")

    def call(self, method, **params):
        return self.browser.call(method, self.session, **params)

    def ask(self, script):
        answer = self.call("Runtime.evaluate", expression=script, returnByValue=True)
        return answer.get("result", {}).get("value")

    def click(self, label):
        button = f"""[...document.querySelectorAll('button')].find(
            it => (it.ariaLabel ?? it.textContent) == {json.dumps(label)})"""
        until(f"there's a button for {label}", lambda: self.ask(f"!!{button}"))
        self.ask(f"{button}.click()")

    def build_shed(self):
        self.click("Marlow")
        self.click("Build a wheel-changing shed")
        until("the shed is built", lambda: self.ask(FIGURES) == WITH_SHED)


def until(what, condition):
    deadline = time.monotonic() + 30
    while not condition():
        if time.monotonic() > deadline:
            sys.exit(f"It never came true that {what}.")
        time.sleep(0.02)


def load(*tabs, meanwhile=lambda: None):
    for tab in tabs:
        tab.ask("window.isOld = true")
    for tab in tabs:
        tab.browser.send("Page.navigate", tab.session, url=tab.address)
    meanwhile()
    for tab in tabs:
        until("it loads", lambda: tab.ask("!window.isOld && !!document.querySelector('.purse')"))


def keeper_and_other(tabs):
    until("a tab says that the game has moved", lambda: any(tab.ask(MOVED) for tab in tabs))
    time.sleep(0.2)
    keepers = [tab for tab in tabs if not tab.ask(MOVED)]
    assert len(keepers) == 1, "both tabs stopped"
    return keepers[0], next(tab for tab in tabs if tab not in keepers)


def open_new_game(tab):
    load(tab)
    for label in ["Pause", "Start again from 1846", "Start again"]:
        tab.click(label)


def expect_shed_is_kept(keeper, other):
    until("the tab that has the game has the shed", lambda: keeper.ask(FIGURES) == WITH_SHED)
    keeper.click("Pause")
    load(other)
    assert other.ask(FIGURES) == WITH_SHED, other.ask(FIGURES)


def reloaded_together(*tabs):
    open_new_game(tabs[0])
    for _ in range(ROUNDS):
        load(*tabs)
        keeper, other = keeper_and_other(tabs)
    keeper.build_shed()
    expect_shed_is_kept(keeper, other)


def played_while_the_other_loads(quick, slow, is_first_visit=False):
    def play():
        until("the slow tab has read the game", has_stalled.is_set)
        if is_first_visit:
            open_new_game(quick)
        quick.build_shed()
        time.sleep(0.5)
        may_go_on.set()

    has_stalled.clear()
    may_go_on.clear()
    if not is_first_visit:
        open_new_game(quick)
    slow.call("Page.addScriptToEvaluateOnNewDocument", source=STALL_AFTER_READING)
    load(slow, meanwhile=play)
    expect_shed_is_kept(*keeper_and_other([quick, slow]))


def first_played_while_the_other_loads(quick, slow):
    played_while_the_other_loads(quick, slow, is_first_visit=True)


CASES = [reloaded_together, played_while_the_other_loads, first_played_while_the_other_loads]


class Files(http.server.SimpleHTTPRequestHandler):
    def do_POST(self):
        has_stalled.set()
        may_go_on.wait(60)
        self.send_response(204)
        self.end_headers()

    def log_message(self, *_):
        pass


def main():
    files = functools.partial(Files, directory=os.environ["SITE"])
    server = http.server.ThreadingHTTPServer(("127.0.0.1", 0), files)
    threading.Thread(target=server.serve_forever, daemon=True).start()
    with tempfile.TemporaryDirectory(ignore_cleanup_errors=True) as profile:
        browser = Chromium(profile)
        try:
            for case in CASES:
                print(case.__name__, flush=True)
                context = browser.call("Target.createBrowserContext")["browserContextId"]
                address = f"http://127.0.0.1:{server.server_port}/"
                case(Tab(browser, context, address), Tab(browser, context, address))
                browser.call("Target.disposeBrowserContext", browserContextId=context)
        finally:
            browser.process.terminate()
            browser.process.wait()


if __name__ == "__main__":
    main()
