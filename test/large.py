#!/usr/bin/env python3
"""Closes a year for a very large household, killing the program several times on the way.

What should become of each file is worked out from how it was made, in the spec's words.
"""
import os
import random
import shutil
import subprocess
import time

COMMAND = [os.environ["PROGRAM"], "close", "2025", "home", "old"]
SKIPPED = ["Insurance/", "Firm 7/", "Firm 12/"]
rng = random.Random(1)
contents, stays, archived = {}, set(), set()


def add(path, years, is_finished=True, text=None):
    """Writes a paper whose matter spans these years."""
    contents[path] = text.encode() if text else path.encode() * rng.randrange(1, 40)
    os.makedirs(os.path.dirname(f"home/{path}"), exist_ok=True)
    with open(f"home/{path}", "wb") as file:
        file.write(contents[path])
    if not is_finished or max(years) > 2025:
        stays.add(path)
    if is_finished:
        archived.update(f"{year}/{path}" for year in range(min(years), min(max(years), 2025) + 1))


def money(cents):
    return f"{cents // 100}.{cents % 100:02}"


def add_bill(number):
    billed = rng.choice([2024, 2025, 2025, 2026])
    paid = billed + rng.choice([0, 0, 1])
    cents, credit, refund = rng.randrange(1000, 99999), rng.choice([0, 250]), rng.choice([0, 99])
    error = rng.choice([0, 0, 0, 1, -1])
    paths = [
        f"Firm {number % 50}/{billed}-06-01 invoice #N{number} {money(cents)}.pdf",
        f"Bank/{paid}-06-20 payment #N{number} {money(cents - credit + refund + error)}.pdf",
    ]
    if credit:
        paths.append(f"Firm {number % 50}/{billed}-06-05 credit note #N{number} {money(credit)}.pdf")
    if refund:
        paths.append(f"Bank/{paid}-07-01 refund #N{number} {money(refund)}.pdf")
    for path in paths:
        add(path, [billed, paid], is_finished=error == 0)


def add_overlapping_bills(count):
    """One account, whose first bill is never paid. Each of the others has a line, a payment or both."""
    add("Rent/2025-01-01 bill 0.01.pdf", [2025], is_finished=False)
    for number in range(count):
        amount, day = money(1000 + number), f"{rng.randrange(1, 13):02}-{rng.randrange(1, 20):02}"
        bill, way = f"Rent/2025-{day} bill {amount}.txt", rng.choice(["line", "payment", "both"])
        add(bill, [2025], text=None if way == "payment" else f"paid: 2025-12-20 {amount}")
        if way != "line":
            add(f"Rent/2025-12-{rng.randrange(20, 32)} payment {amount}.pdf", [2025])


def files_in(top):
    return {
        os.path.relpath(os.path.join(folder, name), top)
        for folder, _, names in os.walk(top)
        for name in names
    }


def kill_when(is_time):
    process = subprocess.Popen(COMMAND, stdout=subprocess.DEVNULL)
    while process.poll() is None and not is_time():
        time.sleep(0.001)
    process.kill()
    process.wait()


for number in range(5000):
    add_bill(number)
add_overlapping_bills(2000)
for number in range(500):
    start = rng.choice([2024, 2025])
    add(f"Insurance/policy {number} {start}-07-01..{start + 1}-06-30.pdf", [start, start + 1])
    add(f"Loose/scan_{number + 1800}.jpg", [], is_finished=False)

shutil.copytree("home", "twin")
try:
    leaving = [path for path in contents if path not in stays and path.startswith("Firm")]
    kill_when(lambda: os.path.exists("old/2024/.yearend-drafts/200"))
    kill_when(lambda: os.path.exists("old/2025/.yearend-drafts/200"))
    for path in leaving[:3]:
        kill_when(lambda: not os.path.exists(f"home/{path}"))
    subprocess.run(COMMAND, stdout=subprocess.DEVNULL, check=True)

    assert files_in("home") == stays, files_in("home") ^ stays
    assert files_in("old") == archived, files_in("old") ^ archived

    # A close that skips some folders only puts off their matters.
    skipped = {path for path in contents if path.startswith(tuple(SKIPPED))}
    numbers = {path.split("#")[1].split()[0] for path in skipped if "#" in path}
    waiting = skipped | {path for path in contents if path.partition("#")[2].split(" ")[0] in numbers}
    options = [f"--skip={folder}" for folder in SKIPPED]
    for skips, held in [(options, waiting), ([], set())]:
        subprocess.run(COMMAND[:3] + skips + ["twin", "twin old"], stdout=subprocess.DEVNULL, check=True)
        assert files_in("twin") == stays | held
        assert files_in("twin old") == {path for path in archived if path[5:] not in held}

    # Payments that are filed again, beside new bills of their amounts, pay none of them.
    gone = sorted(path for path in contents if path not in stays and " payment #" in path)
    for path in gone:
        add(path, [2025], is_finished=False, text=contents[path].decode())
        add(path.replace("06-20 payment", "06-15 bill"), [2025], is_finished=False)
    subprocess.run(COMMAND, stdout=subprocess.DEVNULL, check=True)
    assert gone and files_in("home") == stays and files_in("old") == archived

    for path in archived:
        with open(f"old/{path}", "rb") as file:
            assert file.read() == contents[path[5:]], path
    for folder, folders, names in os.walk("old"):
        for name in folders + names:
            assert os.stat(os.path.join(folder, name)).st_mode & 0o222 == 0, name
finally:
    subprocess.run(["chmod", "-R", "u+w", "."], check=True)
