"""What the scripts here share, to drive the built page in Chromium."""
import fcntl
import functools
import http.server
import json
import os
import shutil
import signal
import subprocess
import sys
import tempfile
import threading
import time
from pathlib import Path

PATIENCE_SECONDS = 120


class Browser:
    """Speaks the DevTools protocol, which Chromium reads from file 3 and writes to file 4."""

    def __init__(self, program, profile):
        self.program, self.profile = program, profile
        self.start()

    def start(self):
        commands, self.sending = os.pipe()
        self.receiving, replies = os.pipe()

        def connect_pipes():
            moved = [fcntl.fcntl(end, fcntl.F_DUPFD, 10) for end in (commands, replies)]
            os.dup2(moved[0], 3)
            os.dup2(moved[1], 4)

        flags = ["--headless", "--no-sandbox", "--remote-debugging-pipe", f"--user-data-dir={self.profile}"]
        self.process = subprocess.Popen(
            [self.program, *flags],
            preexec_fn=connect_pipes,
            close_fds=False,
            stderr=subprocess.DEVNULL,
            start_new_session=True,
        )
        os.close(commands)
        os.close(replies)
        self.unread, self.count, self.session = b"", 0, {}
        target = self.call("Target.createTarget", url="about:blank")
        self.session = self.call("Target.attachToTarget", flatten=True, **target)

    def call(self, method, **params):
        self.count += 1
        command = {"id": self.count, "method": method, "params": params, **self.session}
        os.write(self.sending, json.dumps(command).encode() + b"\0")
        while True:
            while b"\0" not in self.unread:
                self.unread += os.read(self.receiving, 1 << 16) or sys.exit("Chromium has quit.")
            message, self.unread = self.unread.split(b"\0", 1)
            reply = json.loads(message)
            if reply.get("id") == self.count:
                return reply.get("result", {})

    def run(self, script):
        return self.call("Runtime.evaluate", expression=script).get("result", {})

    def is_true(self, script):
        return self.run(script).get("value") is True

    def click(self, label):
        button = (
            "[...document.querySelectorAll('button')]"
            f".find(it => !it.disabled && (it.ariaLabel ?? it.innerText).trim() == {json.dumps(label)})"
        )
        wait_for(label, lambda: self.is_true(f"{button} != null"))
        self.run(f"{button}.click()")

    def type(self, label, text):
        field = f"document.querySelector('[aria-label={json.dumps(label)}]')"
        wait_for(label, lambda: self.is_true(f"{field} != null"))
        self.run(f"{field}.focus(); {field}.select()")
        self.call("Input.insertText", text=text)

    def crash_and_restart(self):
        os.killpg(self.process.pid, signal.SIGKILL)
        self.process.wait()
        os.close(self.sending)
        os.close(self.receiving)
        self.start()

    def close(self):
        self.session = {}
        self.call("Browser.close")
        self.process.wait()


class QuietHandler(http.server.SimpleHTTPRequestHandler):
    def log_message(self, *_):
        pass


def wait_for(what, condition, seconds=PATIENCE_SECONDS):
    start = time.monotonic()
    while not condition():
        assert time.monotonic() - start < seconds, f"gave up waiting for {what}"
        time.sleep(0.05)
    print(f"{time.monotonic() - start:5.1f} s for {what}")


def choose_files(browser, folder, files):
    for name, text in files.items():
        (folder / name).write_bytes(text.encode())

    chooser = "document.querySelector('input[type=file]')"
    wait_for("the dialog", lambda: browser.is_true(f"{chooser} != null"))
    paths = [str(folder / name) for name in files]
    browser.call("DOM.setFileInputFiles", files=paths, objectId=browser.run(chooser)["objectId"])


def wait_to_see(browser, text, seconds=PATIENCE_SECONDS):
    is_shown = f"document.body.innerText.includes({json.dumps(text)})"
    wait_for(text, lambda: browser.is_true(is_shown), seconds)


def open_task(browser, address, folder, problem):
    saved = json.dumps(json.dumps(problem))
    browser.call("Page.enable")
    browser.call("Page.addScriptToEvaluateOnNewDocument", source=f"localStorage.problem = {saved}")
    browser.call("Page.setDownloadBehavior", behavior="allow", downloadPath=str(folder))
    browser.call("Page.navigate", url=address)


def add_tests(browser, address, folder, problem, files):
    open_task(browser, address, folder, problem)
    browser.click("Paste the first ones")
    choose_files(browser, folder, files)


def run(*checks):
    """Gives each check a browser of its own, the built page's address and an empty folder."""
    program = os.environ.get("CHROME_PATH") or shutil.which("chromium")
    if not program:
        Path(os.environ["SKIP_FILE"]).write_text("Chromium isn't installed.")
        return

    handler = functools.partial(QuietHandler, directory=os.environ["SITE"])
    server = http.server.ThreadingHTTPServer(("127.0.0.1", 0), handler)
    threading.Thread(target=server.serve_forever, daemon=True).start()
    for check in checks:
        with tempfile.TemporaryDirectory(ignore_cleanup_errors=True) as folder:
            browser = Browser(program, Path(folder, "profile"))
            try:
                check(browser, f"http://127.0.0.1:{server.server_port}/", Path(folder))
            finally:
                browser.close()
