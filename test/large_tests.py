#!/usr/bin/env python3
"""Drives the built page in Chromium with tests of a real contest's size.

Page tests fake the worker and read the package with our own code. Here the worker is real, and
Python's zipfile reads what was downloaded.
"""
import fcntl
import functools
import http.server
import json
import os
import random
import shutil
import signal
import subprocess
import sys
import tempfile
import threading
import time
import zipfile
from pathlib import Path

TOWNS = 200_000
CASES = 100_000
PATIENCE_SECONDS = 120

PROBLEM = {
    "code": "big",
    "layout": "n m\nm edges on 1..n: u v w",
    "limits": "1 <= n, m <= 200 000\nw >= 1\nconnected\nsimple",
    "subtasks": [
        {"id": 1, "points": 40, "limits": "tree\nforest\nw <= 10^18"},
        {"id": 2, "points": 60},
    ],
}

CASES_PROBLEM = {
    "code": "big",
    "layout": "t\nt cases:\n  n\n  a[n]",
    "subtasks": [{"id": 1, "points": 100}],
}


POWER_PROBLEM = {
    "code": "big",
    "layout": "n k\na[n]",
    "limits": "k <= 30\n0 <= a < 2^k",
    "subtasks": [{"id": 1, "points": 100}],
}


class Browser:
    """Speaks the DevTools protocol, which Chromium reads from file 3 and writes to file 4."""

    def __init__(self, program, profile):
        self.program, self.profile = program, profile
        self.start()

    def start(self):
        commands, self.sending = os.pipe()
        self.receiving, replies = os.pipe()

        def connect_pipes():
            moved = [fcntl.fcntl(end, fcntl.F_DUPFD, 10) for end in (commands, replies)]
            os.dup2(moved[0], 3)
            os.dup2(moved[1], 4)

        flags = ["--headless", "--no-sandbox", "--remote-debugging-pipe", f"--user-data-dir={self.profile}"]
        self.process = subprocess.Popen(
            [self.program, *flags],
            preexec_fn=connect_pipes,
            close_fds=False,
            stderr=subprocess.DEVNULL,
            start_new_session=True,
        )
        os.close(commands)
        os.close(replies)
        self.unread, self.count, self.session = b"", 0, {}
        target = self.call("Target.createTarget", url="about:blank")
        self.session = self.call("Target.attachToTarget", flatten=True, **target)

    def call(self, method, **params):
        self.count += 1
        command = {"id": self.count, "method": method, "params": params, **self.session}
        os.write(self.sending, json.dumps(command).encode() + b"\0")
        while True:
            while b"\0" not in self.unread:
                self.unread += os.read(self.receiving, 1 << 16) or sys.exit("Chromium has quit.")
            message, self.unread = self.unread.split(b"\0", 1)
            reply = json.loads(message)
            if reply.get("id") == self.count:
                return reply.get("result", {})

    def run(self, script):
        return self.call("Runtime.evaluate", expression=script).get("result", {})

    def is_true(self, script):
        return self.run(script).get("value") is True

    def click(self, label):
        button = (
            "[...document.querySelectorAll('button')]"
            f".find(it => !it.disabled && (it.ariaLabel ?? it.innerText).trim() == {json.dumps(label)})"
        )
        wait_for(label, lambda: self.is_true(f"{button} != null"))
        self.run(f"{button}.click()")

    def type(self, label, text):
        field = f"document.querySelector('[aria-label={json.dumps(label)}]')"
        wait_for(label, lambda: self.is_true(f"{field} != null"))
        self.run(f"{field}.focus(); {field}.select()")
        self.call("Input.insertText", text=text)

    def crash_and_restart(self):
        os.killpg(self.process.pid, signal.SIGKILL)
        self.process.wait()
        os.close(self.sending)
        os.close(self.receiving)
        self.start()

    def close(self):
        self.session = {}
        self.call("Browser.close")
        self.process.wait()


class QuietHandler(http.server.SimpleHTTPRequestHandler):
    def log_message(self, *_):
        pass


def wait_for(what, condition, seconds=PATIENCE_SECONDS):
    start = time.monotonic()
    while not condition():
        assert time.monotonic() - start < seconds, f"gave up waiting for {what}"
        time.sleep(0.05)
    print(f"{time.monotonic() - start:5.1f} s for {what}")


def random_tree(seed):
    draw = random.Random(seed)
    edges = (f"{draw.randrange(1, v)} {v} {draw.randint(1, 10**18)}\n" for v in range(2, TOWNS + 1))
    return f"{TOWNS} {TOWNS - 1}\n" + "".join(edges)


def choose_files(browser, folder, files):
    for name, text in files.items():
        (folder / name).write_bytes(text.encode())

    chooser = "document.querySelector('input[type=file]')"
    wait_for("the dialog", lambda: browser.is_true(f"{chooser} != null"))
    paths = [str(folder / name) for name in files]
    browser.call("DOM.setFileInputFiles", files=paths, objectId=browser.run(chooser)["objectId"])


def wait_to_see(browser, text, seconds=PATIENCE_SECONDS):
    is_shown = f"document.body.innerText.includes({json.dumps(text)})"
    wait_for(text, lambda: browser.is_true(is_shown), seconds)


def open_task(browser, address, folder, problem):
    saved = json.dumps(json.dumps(problem))
    browser.call("Page.enable")
    browser.call("Page.addScriptToEvaluateOnNewDocument", source=f"localStorage.problem = {saved}")
    browser.call("Page.setDownloadBehavior", behavior="allow", downloadPath=str(folder))
    browser.call("Page.navigate", url=address)


def add_tests(browser, address, folder, problem, files):
    open_task(browser, address, folder, problem)
    browser.click("Paste the first ones")
    choose_files(browser, folder, files)


def approve(browser, name, repair, file):
    browser.click(f"Review {name}")
    browser.click(f"Approve: {repair}")
    wait_to_see(browser, file)
    browser.click("Close")


def tick_sample(browser, name, file):
    browser.click(name)
    box = "document.querySelector('.sample input')"
    wait_for("the sheet", lambda: browser.is_true(f"{box} != null"))
    browser.run(f"{box}.click()")
    wait_to_see(browser, file)
    browser.click("Close")


def exported_tests(browser, folder):
    browser.click("Export")
    browser.click("Download big.zip")
    wait_for("the download", (folder / "big.zip").exists)

    with zipfile.ZipFile(folder / "big.zip") as package:
        found = {name: package.read(name).decode() for name in package.namelist()}
    del found["big/config.yml"], found["big/report.txt"]
    return found


def check_trees(browser, address, folder):
    messy, miscounted = random_tree(1), random_tree(2)
    huge = "2 1\n1 2 " + "1234567890" * 10_000 + "\n"
    files = {
        "messy.in": messy.replace("\n", " \r\n"),
        "messy.out": "1\u00a0007 \r\n" * TOWNS + "\t" * TOWNS + "#",
        "miscounted.in": miscounted.replace(f" {TOWNS - 1}\n", f" {TOWNS}\n", 1),
        "miscounted.out": "2\n",
        "huge.in": huge,
    }
    add_tests(browser, address, folder, PROBLEM, files)
    approve(browser, "miscounted", f"Change m from {TOWNS:,} to {TOWNS - 1:,}", "big1b")
    found = exported_tests(browser, folder)
    assert found == {
        "big/in/big1a.in": messy,
        "big/out/big1a.out": "1 007\n" * TOWNS + " " * TOWNS + "#\n",
        "big/in/big1b.in": miscounted,
        "big/in/big2a.in": huge,
    }, list(found)

    (folder / "big.zip").unlink()
    tick_sample(browser, "messy", "big0a")
    assert exported_tests(browser, folder) == {
        "big/in/big0a.in": messy,
        "big/out/big0a.out": found["big/out/big1a.out"],
        "big/in/big1a.in": miscounted,
        "big/in/big2a.in": huge,
    }


def check_cases(browser, address, folder):
    """Both tests can be read, but only the first one's lines fit other counts."""
    draw = random.Random(3)
    sizes = [draw.randint(1, 3) for _ in range(CASES)]
    start = f"{CASES + 2}\n" + "".join(f"{n}\n{' '.join(draw.choices('123', k=n))}\n" for n in sizes)
    files = {
        "miscounted.in": start + "4\n1 2 3\n2\n1 5\n",
        "miscounted.out": "1\n",
        "wrapped.in": start + "1\n7\n4\n1 2\n3 4\n",
        "wrapped.out": "2\n",
    }
    add_tests(browser, address, folder, CASES_PROBLEM, files)
    approve(browser, "miscounted", "Change n from 4 to 3", "big1b")
    found = exported_tests(browser, folder)
    assert found == {
        "big/in/big1a.in": start + "3\n1 2 3\n2\n1 5\n",
        "big/in/big1b.in": start + "1\n7\n4\n1 2 3 4\n",
        "big/out/big1b.out": "2\n",
    }, list(found)


def check_answers(browser, address, folder):
    """The second tree's answer is wrong in one line. The first try is cancelled as it works."""
    first, second = random_tree(4), random_tree(5)
    output = "".join(f"{line}\n" for line in range(1, TOWNS + 1))
    wrong = output.replace("\n150000\n", "\n0\n")
    files = {"ola.in": "+" + first, "jan.in": second, "jan.out": wrong}
    add_tests(browser, address, folder, PROBLEM, files)
    wait_to_see(browser, "big1b")

    pairs = {"a.in": second, "a.out": output, "b.in": first, "b.out": "7 \r\n" * TOWNS}
    browser.click("Add answers")
    choose_files(browser, folder, pairs)
    wait_to_see(browser, "Working through the files")
    browser.click("Cancel")
    browser.click("Add answers")
    assert not browser.is_true("document.body.innerText.includes('Working')")

    choose_files(browser, folder, pairs)
    wait_to_see(browser, "line 150,000")
    shown = browser.run("[...document.querySelectorAll('.place')].map(it => it.innerText).join('|')")
    assert shown["value"] == "Its answer, line 150,000\n0|The solution’s, line 150,000\n150000", shown
    browser.run("document.querySelector('dialog input[type=checkbox]').click()")
    browser.click("Apply")
    found = exported_tests(browser, folder)
    assert found == {
        "big/in/big1a.in": first,
        "big/out/big1a.out": "7\n" * TOWNS,
        "big/in/big1b.in": second,
        "big/out/big1b.out": output,
    }, list(found)


def printed_twice(count):
    """A test whose generator printed n in place of k."""
    draw = random.Random(6)
    return f"{count} {count}\n" + " ".join(str(draw.randint(0, 10**9)) for _ in range(count)) + "\n"


def check_power(browser, address, folder):
    files = {"ok.in": "1 3\n5\n", "big.in": printed_twice(200_000)}
    add_tests(browser, address, folder, POWER_PROBLEM, files)
    wait_to_see(browser, "Breaks “k ≤ 30”", seconds=10)
    assert exported_tests(browser, folder) == {"big/in/big1a.in": files["ok.in"]}

    (folder / "big.zip").unlink()
    browser.type("General limits", "0 <= a < 2^k")
    wait_to_see(browser, "big1b", seconds=10)
    assert exported_tests(browser, folder)["big/in/big1b.in"] == files["big.in"]


def check_slow(browser, address, folder):
    """Each value has a huge power of its own, so the check would take hours."""
    files = {"ok.in": "1 3\n5\n", "slow.in": printed_twice(10_000), "late.in": "1 2\n7\n"}
    add_tests(browser, address, folder, {**POWER_PROBLEM, "limits": "a^k >= 0"}, files)
    wait_to_see(browser, "slow is taking a while", seconds=10)
    browser.run("window.isBeforeReload = true")
    browser.call("Page.reload")
    wait_for("the reload", lambda: browser.is_true("window.isBeforeReload == null"))
    wait_to_see(browser, "slow is taking a while", seconds=10)
    browser.click("Remove slow")
    found = exported_tests(browser, folder)
    assert found == {"big/in/big1a.in": files["ok.in"], "big/in/big1b.in": files["late.in"]}, list(found)


def paste_tests(browser, text):
    browser.click("Add tests")
    browser.type("Tests to add", text)
    add = "document.querySelector('dialog button.primary:enabled')"
    wait_for("the paste", lambda: browser.is_true(f"{add} != null"))
    browser.run(f"{add}.click()")


def check_crash(browser, address, folder):
    """Chromium writes localStorage out after 5 seconds, and is then slow to do so again."""
    open_task(browser, address, folder, {"layout": "n\na[n]", "subtasks": [{"id": 1}]})
    wait_to_see(browser, "No tests yet")
    browser.type("General limits", "n <= 100")
    paste_tests(browser, "".join(f"=== n{n}\n{n}\n{'1 ' * n}\n" for n in (1, 2, 3, 5)))
    time.sleep(8)
    browser.type("General limits", "n <= 2")
    paste_tests(browser, "1\n9\n")
    time.sleep(10)

    browser.crash_and_restart()
    browser.call("Page.navigate", url=address)
    wait_to_see(browser, "task1c")
    limits = browser.run("document.querySelector('[aria-label=\"General limits\"]').value")["value"]
    assert limits == "n <= 2", limits
    names = browser.run("[...document.querySelectorAll('.name')].map(it => it.innerText).join()")
    assert names["value"] == "n3,n5,n1,n2,test", names


def main():
    program = os.environ.get("CHROME_PATH") or shutil.which("chromium")
    if not program:
        Path(os.environ["SKIP_FILE"]).write_text("Chromium isn't installed.")
        return

    handler = functools.partial(QuietHandler, directory=os.environ["SITE"])
    server = http.server.ThreadingHTTPServer(("127.0.0.1", 0), handler)
    threading.Thread(target=server.serve_forever, daemon=True).start()
    for check in check_trees, check_cases, check_answers, check_power, check_slow, check_crash:
        with tempfile.TemporaryDirectory(ignore_cleanup_errors=True) as folder:
            browser = Browser(program, Path(folder, "profile"))
            try:
                check(browser, f"http://127.0.0.1:{server.server_port}/", Path(folder))
            finally:
                browser.close()


main()
