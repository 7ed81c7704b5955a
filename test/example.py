#!/usr/bin/env python3
"""Runs the example as README.md shows it, and tries its logs on every date of a year."""
import datetime
import os
import pathlib
import re
import socket
import subprocess
import sys

project = pathlib.Path(__file__).resolve().parent.parent
sys.path.insert(0, str(project / "example"))
import upload_week

os.symlink(project / "example", "example")
section = (project / "README.md").read_text().split("## Try it\n")[1].split("\n## ")[0]
commands, notice, days = re.findall(r"(?:^    .*\n\n?)+", section, re.MULTILINE)


def run(line):
    words = [os.environ["PROGRAM"] if word == "tmp/main" else word for word in line.split()]
    return subprocess.run(words, capture_output=True, text=True, timeout=60)


def without_figures(text):
    """The dates and the expected energy depend on the day that this is run."""
    return " ".join(re.sub(r"\d{4}-\d\d-\d\d|[\d.]+(?= kWh|%)", "#", text).split())


def once_without_relay(folder):
    with socket.socket() as closed:
        closed.bind(("127.0.0.1", 0))
        return run(f"tmp/main once --config example/config --uploads {folder}/uploads --state "
                   f"{folder}/new-state --relay 127.0.0.1:{closed.getsockname()[1]}")


upload, once, show_days = commands.strip().splitlines()
runs = [run(line) for line in [upload, once, show_days, once]]
assert [done.returncode for done in runs] == [0] * 4, runs
assert without_figures(notice) in without_figures(runs[1].stdout), runs[1].stdout
assert "1 of 2 sites to look at" in runs[1].stdout

# If midnight has come since the upload, there's one more row of "no log".
assert without_figures(runs[2].stdout).startswith(without_figures(days)), runs[2].stdout
assert "Dear" not in runs[3].stdout

failed = once_without_relay("tmp/example")
assert failed.returncode == 1 and "notice deferred" in failed.stderr
summary = run("tmp/main summary --config example/config --state tmp/example/new-state").stdout
assert "notice due, but not sent yet" in summary

leap_year = [datetime.date(2024, 1, 1) + datetime.timedelta(day) for day in range(366)]
for kind in upload_week.KINDS:
    sites = [site for site, kinds in upload_week.WEEK.items() if kind in kinds]
    for site in sites:
        for date in leap_year:
            upload_week.write_log(pathlib.Path(kind, "uploads"), site, date, kind)
    assert once_without_relay(kind).stderr.count(f'verdict="{kind}"') == 366 * len(sites), kind
