#!/usr/bin/env python3
"""Plants each mistake in mistakes.txt in a copy of the project, and sees whether it's noticed.

    slow/plant_mistakes.py [WORD...]    # only the mistakes whose names have one of the words

Run it from the project's top. It takes about a minute a mistake, so the gate doesn't run it.
"""
import re
import shutil
import subprocess
import sys
import tempfile
from concurrent.futures import ThreadPoolExecutor
from pathlib import Path

COMMANDS = [["stet", "test", "--scripts"], ["stet", "prove"]]
AT_ONCE = 3


def read_mistakes():
    """Returns the file, the name, the right code and the wrong code of each mistake."""
    text = Path(__file__).with_name("mistakes.txt").read_text()
    return re.findall(r"^(\S+): (.+)\n- (.+)\n\+ ?(.*)$", text, re.MULTILINE)


def copy_project(folder):
    listing = ["git", "ls-files", "--cached", "--others", "--exclude-standard"]
    for name in subprocess.check_output(listing, text=True).splitlines():
        if Path(name).exists():
            (folder / name).parent.mkdir(parents=True, exist_ok=True)
            shutil.copy(name, folder / name)


def run(command, folder):
    """Returns None if the command passes, and otherwise its first line about a failure."""
    done = subprocess.run(command, cwd=folder, text=True, capture_output=True)
    if done.returncode == 0:
        return None
    lines = (done.stdout + done.stderr).splitlines()
    return next((line for line in lines if re.search("failed|error", line)), lines[-1])[:160]


def plant(mistake):
    file, _, right, wrong = (part.replace("\\n", "\n") for part in mistake)
    with tempfile.TemporaryDirectory() as name:
        folder = Path(name)
        copy_project(folder)
        source = folder / "site/src" / file
        if source.read_text().count(right) != 1:
            return "STALE", "the code to change isn't there exactly once"
        source.write_text(source.read_text().replace(right, wrong))

        # A mistake that doesn't compile would say nothing about the tests or the claims.
        if why := run(["stet", "check"], folder):
            return "STALE", why
        for command in COMMANDS:
            if why := run(command, folder):
                return "caught", f"{command[1]}: {why}"
        return "MISSED", "the tests and the proofs pass"


def main(words):
    chosen = [it for it in read_mistakes() if not words or any(word in it[1] for word in words)]
    caught = 0
    with ThreadPoolExecutor(AT_ONCE) as pool:
        for mistake, (outcome, why) in zip(chosen, pool.map(plant, chosen)):
            print(f"{outcome:6} {mistake[1]}\n         {why}", flush=True)
            caught += outcome == "caught"
    print(f"{caught} of {len(chosen)} were caught.")
    return 0 if chosen and caught == len(chosen) else 1


if __name__ == "__main__":
    sys.exit(main(sys.argv[1:]))
