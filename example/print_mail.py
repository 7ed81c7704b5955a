#!/usr/bin/env python3
"""Stands in for a mail relay: runs the given `once` command, and prints the mail that it sends.

The relay is the one that the tests use. It's on the loopback address, and delivers nothing.
"""
import pathlib
import subprocess
import sys

sys.path.insert(0, str(pathlib.Path(__file__).resolve().parent.parent / "test"))
from harness import Relay

if len(sys.argv) < 2:
    sys.exit("usage: print_mail.py PROGRAM once OPTION...")
relay = Relay()
run = subprocess.run([*sys.argv[1:], "--relay", relay.address(), "--security", "plain"])
for mail in relay.mail:
    print(f"\nFrom: {mail['from']}\nTo: {mail['to']}\nSubject: {mail['subject']}\n")
    print("\n".join(mail.get_content().splitlines()))
sys.exit(run.returncode)
