#!/usr/bin/env python3
"""Pauses a snowed-in fleet of 500 sites, and prints the days of a site with ten years of logs."""
import os
import pathlib
from harness import *

relay = Relay()
names = [f"site-{number:03}" for number in range(500)]
forgotten, snowed_in = names[0], names[1:]

# Each day has a pause of its own, which names nearly every site.
write_settings(pauses=[
    {"from": date(age), "through": date(age), "reason": f"snow {age}", "sites": snowed_in}
    for age in range(1, 201)])
for name in names:
    write_site(name)
    for age in range(1, 16):
        write(log_path(name, age), clear_day(22000 if age == 15 else 600))
for age in range(16, 3651):
    write(log_path(names[1], age), clear_day(22000))


def state():
    return {path: (path.stat().st_mtime_ns, path.is_file() and path.read_bytes())
            for path in [pathlib.Path("state"), *pathlib.Path("state").rglob("*")]}


assert run_timed(relay.command("once")).stderr.count('verdict="paused"') == 14 * len(snowed_in)
assert len(relay.mail_to(forgotten)) == 1 and len(relay.mail) == 2
summary = relay.mail_to("office")[0].get_content()
assert "1 of 500 sites to look at" in summary
assert sum(line.endswith("notice held: snow 1") for line in summary.splitlines()) == len(snowed_in)

before = state()
days = run_timed([os.environ["PROGRAM"], "days", names[1], "--config", "etc", "--state", "state",
                  "--from", "0000-01-01"]).stdout
assert days.count(" good") == 3650 - 14 and days.count(" paused ") == 14
assert state() == before
