#!/usr/bin/env python3
"""Kills Chromium, which no page test can do, and looks at what the built page has kept."""
import sys
import time

sys.dont_write_bytecode = True
from driving import open_task, run, wait_for, wait_to_see


def paste_tests(browser, text):
    browser.click("Add tests")
    browser.type("Tests to add", text)
    add = "document.querySelector('dialog button.primary:enabled')"
    wait_for("the paste", lambda: browser.is_true(f"{add} != null"))
    browser.run(f"{add}.click()")


def check_crash(browser, address, folder):
    """Chromium writes localStorage out after 5 seconds, and is then slow to do so again."""
    open_task(browser, address, folder, {"layout": "n\na[n]", "subtasks": [{"id": 1}]})
    wait_to_see(browser, "No tests yet")
    browser.type("General limits", "n <= 100")
    paste_tests(browser, "".join(f"=== n{n}\n{n}\n{'1 ' * n}\n" for n in (1, 2, 3, 5)))
    time.sleep(8)
    browser.type("General limits", "n <= 2")
    paste_tests(browser, "1\n9\n")
    time.sleep(10)

    browser.crash_and_restart()
    browser.call("Page.navigate", url=address)
    wait_to_see(browser, "task1c")
    limits = browser.run("document.querySelector('[aria-label=\"General limits\"]').value")["value"]
    assert limits == "n <= 2", limits
    names = browser.run("[...document.querySelectorAll('.name')].map(it => it.innerText).join()")
    assert names["value"] == "n3,n5,n1,n2,test", names


run(check_crash)
