#!/usr/bin/env python3
"""Sends SIGHUP to watch, with a new pause, while the relay has the third of 100 notices."""
import os
import signal
import subprocess
import time
from harness import *

names = [f"site-{number:03}" for number in range(100)]


def pause_after_third(paused):
    """Returns how many notices each owner got, and the mailed summary."""
    relay = Relay()
    write_settings()
    for name in names:
        write_site(name)
        write_short_days(name, range(1, 6))

    def before_last_reply():
        if len(relay.mail) <= 4:
            time.sleep(0.2)
        if len(relay.mail) == 3:
            write_settings(pauses=[{"from": date(10), "through": date(0), "reason": "snow", **paused}])
            process.send_signal(signal.SIGHUP)

    relay.before_last_reply = before_last_reply
    process = subprocess.Popen(relay.command("watch"), stderr=subprocess.DEVNULL)
    try:
        wait_for(lambda: relay.mail_to("office"))
    finally:
        process.kill()
        process.wait()
    return [len(relay.mail_to(name)) for name in names], relay.mail_to("office")[0].get_content()


top = os.getcwd()
for held, paused in [(97, {}), (50, {"sites": names[3:53]})]:
    os.mkdir(f"{top}/{held}")
    os.chdir(f"{top}/{held}")
    notices, summary = pause_after_third(paused)
    assert notices == [1] * 3 + [0] * held + [1] * (97 - held), f"{sum(notices)} owners were told"
    assert summary.count("notice held: snow") == held
