#!/usr/bin/env python3
"""Forgets all but 60 days of five years at 300 sites. Every tenth has been failing all along."""
import json
import pathlib
from harness import *

days = 5 * 365
relay = Relay()
names = [f"site-{number:03}" for number in range(300)]
failed = names[::10]
dates = {age: date(age) for age in range(days, 0, -1)}


def history(has_failed):
    """Only the days that are to be forgotten have figures that end in 876."""
    saved = {"days": [
        {"date": day, "produced_wh": (9000 if has_failed else 21000) + 876 * (age >= 60),
         "expected_wh": 22000, "light_wh_m2": 7000 + 876 * (age >= 60), "clear_sky_wh_m2": 7200,
         "log_stamp": "250@1803000000000000000", "cloud_loss_wh": 0, "was_recovery": not has_failed}
        for age, day in dates.items()]}
    saved["notice"] = {"last_day_counted": dates[days], "date": dates[days], "delivery": "sent"}
    return json.dumps(saved)


def once():
    return run_timed(relay.command("once")).stderr


def state():
    return {path.name: path.read_text() for path in pathlib.Path("state/sites").iterdir()}


histories = {has_failed: history(has_failed) for has_failed in [False, True]}
for name in names:
    write_site(name)
    write(f"state/sites/{name}.json", histories[name in failed])
for age in range(60, days + 1):
    write(log_path(failed[0], age), clear_day(9000))
write(f"state/sites/.{names[1]}.json.05c570afb25af3dc.saving~", histories[False][:1000])

write_settings(keep_days=60)
assert "day classified" not in once()
after = state()
assert len(after) == len(names) and not any("876" in saved for saved in after.values())
assert all(len(json.loads(saved)["days"]) == 59 for saved in after.values())
assert "30 of 300 sites to look at" in relay.mail_to("office")[0].get_content()
print(f"{sum(map(len, after.values())) / 1e6:.1f} MB is left")
assert once() == "" and state() == after

write_settings()
assert once().count("day classified") == days - 59 and len(relay.mail) == 1
