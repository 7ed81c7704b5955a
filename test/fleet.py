#!/usr/bin/env python3
"""Runs a fleet of 500 sites, of which every tenth has failed. DAYS sets how many logs each has."""
import os
from harness import *

days = int(os.environ.get("DAYS", 30))
relay = Relay()
write_settings()
names = [f"site-{number:03}" for number in range(500)]
failed = names[::10]
good, short = clear_day(22000), clear_day(9000)
for name in names:
    write_site(name)
    for age in range(1, days + 1):
        write(log_path(name, age), short if name in failed and age <= 10 else good)

for new_logs in [days * len(names), 0]:
    assert run_timed(relay.command("once")).stderr.count("day classified") == new_logs
    assert all(len(relay.mail_to(name)) == (name in failed) for name in names)

summary = relay.mail_to("office")[0].get_content()
assert "50 of 500 sites to look at" in summary and all(name in summary for name in names)
