"""Drives the built site in Chromium, in real time and with a process for each tab.

A page test can't do that: it lets one tab finish before another begins, and its clock stands still.
"""
import fcntl
import functools
import http.server
import itertools
import json
import os
import select
import shutil
import subprocess
import sys
import tempfile
import threading
import time

PATIENCE = 60  # The seconds for which a tab may be busy before it counts as frozen.


class Frozen(Exception):
    pass


class QuietFiles(http.server.SimpleHTTPRequestHandler):
    def log_message(self, *_):
        pass


class Browser:
    def __enter__(self):
        program = os.environ.get("CHROME_PATH") or shutil.which("chromium")
        if not program:
            with open(os.environ["SKIP_FILE"], "w") as reason:
                reason.write("There's no Chromium.")
            sys.exit(0)

        files = functools.partial(QuietFiles, directory=os.environ["SITE"])
        self.server = http.server.ThreadingHTTPServer(("127.0.0.1", 0), files)
        threading.Thread(target=self.server.serve_forever, daemon=True).start()

        # Chromium takes commands on descriptor 3, and answers on 4.
        (commands, self.outbox), (self.inbox, answers) = os.pipe(), os.pipe()

        def connect():
            spares = [fcntl.fcntl(end, fcntl.F_DUPFD, 10) for end in (commands, answers)]
            os.dup2(spares[0], 3)
            os.dup2(spares[1], 4)

        self.profile = tempfile.mkdtemp()
        flags = ["--headless", "--no-sandbox", "--disable-gpu", "--remote-debugging-pipe"]
        self.process = subprocess.Popen(
            [program, *flags, f"--user-data-dir={self.profile}"],
            preexec_fn=connect,
            close_fds=False,
            stderr=subprocess.DEVNULL,
        )
        os.close(commands)
        os.close(answers)
        self.numbers, self.unread, self.replies = itertools.count(1), b"", {}
        return self

    def __exit__(self, *_):
        self.send("Browser.close")
        try:
            self.process.wait(10)
        except subprocess.TimeoutExpired:
            self.process.kill()
        self.server.shutdown()
        shutil.rmtree(self.profile, ignore_errors=True)

    def send(self, method, session=None, **params):
        message = {"id": next(self.numbers), "method": method, "params": params}
        if session:
            message["sessionId"] = session
        with open(self.outbox, "wb", closefd=False) as pipe:
            pipe.write(json.dumps(message).encode() + b"\0")
        return message["id"]

    def call(self, method, session=None, **params):
        number = self.send(method, session, **params)
        while number not in self.replies:
            if not select.select([self.inbox], [], [], PATIENCE)[0]:
                raise Frozen(f"the page was frozen for {PATIENCE} s")
            received = os.read(self.inbox, 1 << 20)
            assert received, "Chromium has gone"
            *whole, self.unread = (self.unread + received).split(b"\0")
            self.replies.update((reply.get("id"), reply) for reply in map(json.loads, whole))
        reply = self.replies.pop(number)
        assert "error" not in reply, reply
        return reply["result"]


class Tab:
    """A tab on an empty page of the site. It shares storage only with the one that it's beside."""

    def __init__(self, browser, beside=None):
        self.browser = browser
        self.context = beside.context if beside else browser.call("Target.createBrowserContext")
        self.target = browser.call(
            "Target.createTarget", url="about:blank", newWindow=True, **self.context
        )
        self.session = browser.call("Target.attachToTarget", flatten=True, **self.target)["sessionId"]
        self.call("Emulation.setDeviceMetricsOverride",
                  width=1280, height=800, deviceScaleFactor=1, mobile=False)

    def call(self, method, **params):
        return self.browser.call(method, self.session, **params)

    def close(self):
        self.browser.call("Target.closeTarget", **self.target)

    def run(self, script):
        reply = self.call("Runtime.evaluate", expression=script, returnByValue=True, awaitPromise=True)
        assert "exceptionDetails" not in reply, reply
        return reply["result"].get("value")

    def run_at(self, moment, script):
        """Has the tab run a script at a moment of time.time(), and doesn't wait for it."""
        self.run(f"void setTimeout(() => {script}, {moment * 1000} - Date.now())")

    def comes_to(self, condition, seconds):
        deadline = time.time() + seconds
        while not self.run(f"Boolean({condition})"):
            if time.time() > deadline:
                return False
            time.sleep(0.02)
        return True

    def wait_until(self, condition):
        assert self.comes_to(condition, PATIENCE), f"never {condition}: {self.texts('body')[0][:600]}"

    def visit(self, address):
        self.run("window.isLeft = true")
        self.call("Page.navigate", url=f"http://127.0.0.1:{self.browser.server.server_port}{address}")
        self.wait_until("!window.isLeft && document.querySelector('main')")

    def texts(self, selector):
        return self.run(f"{matches(selector)}.map(it => it.textContent)")

    def click(self, label):
        self.wait_until(control(label))
        self.run(click(label))


# These give scripts for a tab to run.

def matches(selector):
    return f"[...document.querySelectorAll({json.dumps(selector)})]"


def shows(text, selector="body"):
    return f"{matches(selector)}.some(it => it.textContent.includes({json.dumps(text)}))"


def control(label):
    return (f"{matches('a, button')}.find(it => !it.disabled && "
            f"(it.textContent || it.ariaLabel || '').replace(/\\d+$/, '').trim() == {json.dumps(label)})")


def click(label):
    return f"{control(label)}.click()"


def fill(selector, value):
    return f"""{matches(selector)}.slice(0, 1).forEach(field => {{
      field.value = {json.dumps(value)}
      for (const name of ['input', 'change']) field.dispatchEvent(new Event(name, {{ bubbles: true }}))
    }})"""


def choose_file(selector, name, text):
    return f"""{matches(selector + ' input[type=file]')}.forEach(field => {{
      const chosen = new DataTransfer()
      chosen.items.add(new File([{json.dumps(text)}], {json.dumps(name)}))
      field.files = chosen.files
      field.dispatchEvent(new Event('change', {{ bubbles: true }}))
    }})"""
