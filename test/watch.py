#!/usr/bin/env python3
"""Runs the watch command with real uploads and signals."""
import os
import pathlib
import shutil
import signal
import subprocess
import time
from harness import *

relay = Relay()
write_settings()
write_site("ann")


def start():
    with open("log", "w") as file:
        return subprocess.Popen(relay.command("watch"), stderr=file)


def log():
    return pathlib.Path("log").read_text()


process = start()
try:
    wait_for(lambda: relay.mail_to("office"))

    # A log may be written in place, renamed into place or linked into place.
    write_short_days("ann", [5, 4])
    for age, place in [(3, os.rename), (2, os.link)]:
        write("uploads/.new", clear_day(9000))
        place("uploads/.new", log_path("ann", age))

    # One that's half written isn't counted until it's whole.
    with open(log_path("ann", 1), "w") as slow:
        slow.write(clear_day(9000)[:150])
        slow.flush()
        wait_for(lambda: log().count("day classified") == 4)
        assert not relay.mail_to("ann") and "log rejected" not in log()
        slow.write(clear_day(9000)[150:])
    wait_for(lambda: relay.mail_to("ann"))
    assert "Dear Zoë ann," in relay.mail_to("ann")[0].get_content()

    # A planted link isn't followed, and a pipe doesn't hang the program.
    write("elsewhere", clear_day(22000))
    os.symlink("../elsewhere", log_path("ann", 0))
    os.mkfifo(log_path("ann", 6))
    os.close(os.open(b"uploads/\xff\n.csv", os.O_CREAT | os.O_WRONLY))
    wait_for(lambda: log().count('warn: log rejected subject="\\x{ff}') == 1)
    wait_for(lambda: all(os.path.basename(log_path("ann", age)) in log() for age in [0, 6]))
    assert log().count("day classified") == 5

    # A log that's written again is read again, even if it keeps its size and time.
    before = os.stat(log_path("ann", 5))
    write(log_path("ann", 5), clear_day(8000))
    os.utime(log_path("ann", 5), ns=(before.st_atime_ns, before.st_mtime_ns))
    wait_for(lambda: "produced_wh=8000" in log())

    # That's still so if SIGHUP makes a sweep of its round.
    write(log_path("ann", 5), clear_day(7000))
    os.utime(log_path("ann", 5), ns=(before.st_atime_ns, before.st_mtime_ns))
    time.sleep(0.5)
    process.send_signal(signal.SIGHUP)
    wait_for(lambda: "produced_wh=7000" in log())

    write_site("bo")
    write_short_days("bo", range(1, 6))
    process.send_signal(signal.SIGHUP)
    wait_for(lambda: relay.mail_to("bo"))

    # After an array is enlarged, its old logs aren't held to its new size unless they change.
    write_site("cy")
    old_logs = [log_path("cy", age) for age in range(2, 8)]
    for path in old_logs:
        write(path, clear_day(22000))
    process.send_signal(signal.SIGHUP)
    wait_for(lambda: log().count('site="cy"') == len(old_logs))
    write("etc/sites/cy.json", pathlib.Path("etc/sites/cy.json").read_text().replace("4000", "8000"))
    reloads = log().count("reloaded")
    process.send_signal(signal.SIGHUP)
    wait_for(lambda: log().count("reloaded") > reloads)
    non_changes = [
        lambda path: os.chmod(path, 0o640),
        lambda path: os.chown(path, os.getuid(), os.getgid()),
        lambda path: os.utime(path, ns=(0, os.stat(path).st_mtime_ns)),
        lambda path: open(path, "a").close(),
        lambda path: (os.rename(path, "away"), os.rename("away", path)),
        lambda path: (shutil.copy2(path, "copy"), os.rename("copy", path)),
    ]
    for path, act in zip(old_logs, non_changes):
        act(path)
    write(log_path("cy", 9), clear_day(44000))  # Once this is read, so are the others.
    wait_for(lambda: "produced_wh=44000" in log())
    assert log().count('site="cy"') == len(old_logs) + 1 and not relay.mail_to("cy")
    os.utime(old_logs[0])
    wait_for(lambda: 'verdict="short" produced_wh=22000' in log())

    process.terminate()
    assert process.wait(30) == -signal.SIGTERM

    # A restart sends nothing again, and the program stops if it has nothing left to watch.
    process = start()
    wait_for(lambda: "log rejected" in log())
    shutil.rmtree("uploads")
    assert process.wait(30) == 2 and "the upload folder is gone" in log()
    assert len(relay.mail_to("ann")) == len(relay.mail_to("bo")) == 1
finally:
    process.kill()
    print(log())
