"""Serves the built site on the loopback address, and drives tabs of it in Chromium."""
import contextlib, functools, http.server, json, os, shutil, subprocess, sys, tempfile, threading
import time


class Chromium:
    """Drives Chromium through the DevTools protocol, which it reads at 3 and writes at 4."""

    def __init__(self, profile):
        program = os.environ.get("CHROME_PATH") or shutil.which("chromium") or "google-chrome"
        self.process = subprocess.Popen(
            ["sh", "-c", 'exec "$@" 3<&0 4>&1 >/dev/null 2>&1', "sh", program, "--headless",
             "--no-sandbox", "--disable-gpu", "--remote-debugging-pipe",
             f"--user-data-dir={profile}"],
            stdin=subprocess.PIPE, stdout=subprocess.PIPE)
        self.last_id, self.unread = 0, b""

    def send(self, method, session=None, **params):
        self.last_id += 1
        message = {"id": self.last_id, "method": method, "params": params}
        if session:
            message["sessionId"] = session
        self.process.stdin.write(json.dumps(message).encode() + b"\0")
        self.process.stdin.flush()

    def call(self, method, session=None, **params):
        self.send(method, session, **params)
        while True:
            while b"\0" not in self.unread:
                self.unread += self.process.stdout.read1() or sys.exit("Chromium has gone")
            text, self.unread = self.unread.split(b"\0", 1)
            if (reply := json.loads(text)).get("id") == self.last_id:
                return reply.get("result", {})


class Tab:
    def __init__(self, browser, address):
        self.browser, self.address = browser, address
        target = browser.call("Target.createTarget", url="about:blank", newWindow=True)
        self.session = browser.call("Target.attachToTarget", flatten=True, **target)["sessionId"]
        self.call("Page.enable")

    def call(self, method, **params):
        return self.browser.call(method, self.session, **params)

    def ask(self, script):
        answer = self.call(
            "Runtime.evaluate", expression=script, returnByValue=True, awaitPromise=True)
        assert "exceptionDetails" not in answer, answer
        return answer.get("result", {}).get("value")

    def click(self, label):
        button = f"""[...document.querySelectorAll('button')].find(
            it => (it.ariaLabel ?? it.textContent) == {json.dumps(label)})"""
        until(f"there's a button for {label}", lambda: self.ask(f"!!{button}"))
        self.ask(f"{button}.click()")


def until(what, condition):
    deadline = time.monotonic() + 30
    while not condition():
        if time.monotonic() > deadline:
            sys.exit(f"It never came true that {what}.")
        time.sleep(0.02)


def load(*tabs, meanwhile=lambda: None):
    for tab in tabs:
        tab.ask("window.isOld = true")
    for tab in tabs:
        tab.browser.send("Page.navigate", tab.session, url=tab.address)
    meanwhile()
    for tab in tabs:
        until("it loads", lambda: tab.ask("!window.isOld && !!document.querySelector('.purse')"))


class Files(http.server.SimpleHTTPRequestHandler):
    def log_message(self, *_):
        pass


@contextlib.contextmanager
def open_tabs(count, handler=Files):
    """Gives blank tabs, of a browser that has nothing stored."""
    files = functools.partial(handler, directory=os.environ["SITE"])
    server = http.server.ThreadingHTTPServer(("127.0.0.1", 0), files)
    threading.Thread(target=server.serve_forever, daemon=True).start()
    with tempfile.TemporaryDirectory(ignore_cleanup_errors=True) as profile:
        browser = Chromium(profile)
        try:
            yield [Tab(browser, f"http://127.0.0.1:{server.server_port}/") for _ in range(count)]
        finally:
            browser.process.terminate()
            browser.process.wait()
            server.shutdown()
