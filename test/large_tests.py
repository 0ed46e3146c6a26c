#!/usr/bin/env python3
"""Drives the built page in Chromium with tests of a real contest's size.

Page tests fake the worker and read the package with our own code. Here the worker is real, and
Python's zipfile reads what was downloaded.
"""
import random
import sys
import zipfile

sys.dont_write_bytecode = True
from driving import add_tests, choose_files, run, wait_for, wait_to_see

TOWNS = 200_000
CASES = 100_000

PROBLEM = {
    "code": "big",
    "layout": "n m\nm edges on 1..n: u v w",
    "limits": "1 <= n, m <= 200 000\nw >= 1\nconnected\nsimple",
    "subtasks": [
        {"id": 1, "points": 40, "limits": "tree\nforest\nw <= 10^18"},
        {"id": 2, "points": 60},
    ],
}

CASES_PROBLEM = {
    "code": "big",
    "layout": "t\nt cases:\n  n\n  a[n]",
    "subtasks": [{"id": 1, "points": 100}],
}


POWER_PROBLEM = {
    "code": "big",
    "layout": "n k\na[n]",
    "limits": "k <= 30\n0 <= a < 2^k",
    "subtasks": [{"id": 1, "points": 100}],
}


def random_tree(seed):
    draw = random.Random(seed)
    edges = (f"{draw.randrange(1, v)} {v} {draw.randint(1, 10**18)}\n" for v in range(2, TOWNS + 1))
    return f"{TOWNS} {TOWNS - 1}\n" + "".join(edges)


def approve(browser, name, repair, file):
    browser.click(f"Review {name}")
    browser.click(f"Approve: {repair}")
    wait_to_see(browser, file)
    browser.click("Close")


def tick_sample(browser, name, file):
    browser.click(name)
    box = "document.querySelector('.sample input')"
    wait_for("the sheet", lambda: browser.is_true(f"{box} != null"))
    browser.run(f"{box}.click()")
    wait_to_see(browser, file)
    browser.click("Close")


def exported_tests(browser, folder):
    browser.click("Export")
    browser.click("Download big.zip")
    wait_for("the download", (folder / "big.zip").exists)

    with zipfile.ZipFile(folder / "big.zip") as package:
        found = {name: package.read(name).decode() for name in package.namelist()}
    del found["big/config.yml"], found["big/report.txt"]
    return found


def check_trees(browser, address, folder):
    messy, miscounted = random_tree(1), random_tree(2)
    huge = "2 1\n1 2 " + "1234567890" * 10_000 + "\n"
    files = {
        "messy.in": messy.replace("\n", " \r\n"),
        "messy.out": "1\u00a0007 \r\n" * TOWNS + "\t" * TOWNS + "#",
        "miscounted.in": miscounted.replace(f" {TOWNS - 1}\n", f" {TOWNS}\n", 1),
        "miscounted.out": "2\n",
        "huge.in": huge,
    }
    add_tests(browser, address, folder, PROBLEM, files)
    approve(browser, "miscounted", f"Change m from {TOWNS:,} to {TOWNS - 1:,}", "big1b")
    found = exported_tests(browser, folder)
    assert found == {
        "big/in/big1a.in": messy,
        "big/out/big1a.out": "1 007\n" * TOWNS + " " * TOWNS + "#\n",
        "big/in/big1b.in": miscounted,
        "big/in/big2a.in": huge,
    }, list(found)

    (folder / "big.zip").unlink()
    tick_sample(browser, "messy", "big0a")
    assert exported_tests(browser, folder) == {
        "big/in/big0a.in": messy,
        "big/out/big0a.out": found["big/out/big1a.out"],
        "big/in/big1a.in": miscounted,
        "big/in/big2a.in": huge,
    }


def check_cases(browser, address, folder):
    """Both tests can be read, but only the first one's lines fit other counts."""
    draw = random.Random(3)
    sizes = [draw.randint(1, 3) for _ in range(CASES)]
    start = f"{CASES + 2}\n" + "".join(f"{n}\n{' '.join(draw.choices('123', k=n))}\n" for n in sizes)
    files = {
        "miscounted.in": start + "4\n1 2 3\n2\n1 5\n",
        "miscounted.out": "1\n",
        "wrapped.in": start + "1\n7\n4\n1 2\n3 4\n",
        "wrapped.out": "2\n",
    }
    add_tests(browser, address, folder, CASES_PROBLEM, files)
    approve(browser, "miscounted", "Change n from 4 to 3", "big1b")
    found = exported_tests(browser, folder)
    assert found == {
        "big/in/big1a.in": start + "3\n1 2 3\n2\n1 5\n",
        "big/in/big1b.in": start + "1\n7\n4\n1 2 3 4\n",
        "big/out/big1b.out": "2\n",
    }, list(found)


def check_answers(browser, address, folder):
    """The second tree's answer is wrong in one line. The first try is cancelled as it works."""
    first, second = random_tree(4), random_tree(5)
    output = "".join(f"{line}\n" for line in range(1, TOWNS + 1))
    wrong = output.replace("\n150000\n", "\n0\n")
    files = {"ola.in": "+" + first, "jan.in": second, "jan.out": wrong}
    add_tests(browser, address, folder, PROBLEM, files)
    wait_to_see(browser, "big1b")

    pairs = {"a.in": second, "a.out": output, "b.in": first, "b.out": "7 \r\n" * TOWNS}
    browser.click("Add answers")
    choose_files(browser, folder, pairs)
    wait_to_see(browser, "Working through the files")
    browser.click("Cancel")
    browser.click("Add answers")
    assert not browser.is_true("document.body.innerText.includes('Working')")

    choose_files(browser, folder, pairs)
    wait_to_see(browser, "line 150,000")
    shown = browser.run("[...document.querySelectorAll('.place')].map(it => it.innerText).join('|')")
    assert shown["value"] == "Its answer, line 150,000\n0|The solution’s, line 150,000\n150000", shown
    browser.run("document.querySelector('dialog input[type=checkbox]').click()")
    browser.click("Apply")
    found = exported_tests(browser, folder)
    assert found == {
        "big/in/big1a.in": first,
        "big/out/big1a.out": "7\n" * TOWNS,
        "big/in/big1b.in": second,
        "big/out/big1b.out": output,
    }, list(found)


def printed_twice(count):
    """A test whose generator printed n in place of k."""
    draw = random.Random(6)
    return f"{count} {count}\n" + " ".join(str(draw.randint(0, 10**9)) for _ in range(count)) + "\n"


def check_power(browser, address, folder):
    files = {"ok.in": "1 3\n5\n", "big.in": printed_twice(200_000)}
    add_tests(browser, address, folder, POWER_PROBLEM, files)
    wait_to_see(browser, "Breaks “k ≤ 30”", seconds=10)
    assert exported_tests(browser, folder) == {"big/in/big1a.in": files["ok.in"]}

    (folder / "big.zip").unlink()
    browser.type("General limits", "0 <= a < 2^k")
    wait_to_see(browser, "big1b", seconds=10)
    assert exported_tests(browser, folder)["big/in/big1b.in"] == files["big.in"]


def check_slow(browser, address, folder):
    """Each value has a huge power of its own, so the check would take hours."""
    files = {"ok.in": "1 3\n5\n", "slow.in": printed_twice(10_000), "late.in": "1 2\n7\n"}
    add_tests(browser, address, folder, {**POWER_PROBLEM, "limits": "a^k >= 0"}, files)
    wait_to_see(browser, "slow is taking a while", seconds=10)
    browser.run("window.isBeforeReload = true")
    browser.call("Page.reload")
    wait_for("the reload", lambda: browser.is_true("window.isBeforeReload == null"))
    wait_to_see(browser, "slow is taking a while", seconds=10)
    browser.click("Remove slow")
    found = exported_tests(browser, folder)
    assert found == {"big/in/big1a.in": files["ok.in"], "big/in/big1b.in": files["late.in"]}, list(found)


run(check_trees, check_cases, check_answers, check_power, check_slow)
