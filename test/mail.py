#!/usr/bin/env python3
"""Sends notices through a real socket, with TLS, a login, a refusal and a lost reply."""
import base64
import os
import ssl
import subprocess
from harness import *


def make_certificate(name, *options):
    subprocess.run(["openssl", "req", "-x509", "-newkey", "rsa:2048", "-nodes", "-subj", f"/CN={name}",
                    "-keyout", f"{name}.key", "-out", f"{name}.pem", *options],
                   check=True, capture_output=True)


make_certificate("root")
make_certificate("relay", "-CA", "root.pem", "-CAkey", "root.key", "-addext",
                 "subjectAltName=IP:127.0.0.1", "-addext", "basicConstraints=critical,CA:FALSE")
tls = ssl.SSLContext(ssl.PROTOCOL_TLS_SERVER)
tls.load_cert_chain("relay.pem", "relay.key")
trusting = {"SSL_CERT_FILE": os.path.abspath("root.pem")}


def once(relay, security, password="hunter2", trust=trusting):
    variables = {**os.environ, **trust, "SMTP_USER": "office", "SMTP_PASSWORD": password}
    run = subprocess.run(relay.command("once", security), env=variables, capture_output=True,
                         text=True, timeout=60)
    print(run.stderr)
    assert password not in run.stderr
    return run


def add_failing_site(name, address=None):
    write_site(name, address)
    write_short_days(name, range(1, 6))


write_settings()
for security in ["starttls", "tls"]:
    relay = Relay(tls, is_implicit=security == "tls")
    add_failing_site(security)
    assert "TLS failed" in once(relay, security, trust={}).stderr
    assert "notice deferred" in once(relay, security, password="guess").stderr
    assert once(relay, "plain").returncode == 2 and not relay.mail
    assert once(relay, security).returncode == 0 and len(relay.mail_to(security)) == 1

# A refused notice doesn't hold up the next, and goes out once its address is mended.
relay = Relay(tls)
add_failing_site("ann", "nobody@example.com")
add_failing_site("bo")
assert "notice refused" in once(relay, "starttls").stderr and len(relay.mail_to("bo")) == 1
write_site("ann")
assert once(relay, "starttls").returncode == 0 and len(relay.mail_to("ann")) == 1

# Nor does one whose address makes the relay hang up.
add_failing_site("al", "hangup@example.com")
add_failing_site("bea")
assert "notice deferred" in once(relay, "starttls").stderr and len(relay.mail_to("bea")) == 1
write_site("al")
assert once(relay, "starttls").returncode == 0 and len(relay.mail_to("al")) == 1

# A notice whose reply is lost isn't sent again, and the summary says to call.
add_failing_site("cy")
relay.loses_reply = True
assert "notice may not have been sent" in once(relay, "starttls").stderr
relay.loses_reply = False
os.remove("state/last-summary")
assert once(relay, "starttls").returncode == 0 and len(relay.mail_to("cy")) == 1
assert "call the owner" in relay.mail_to("office")[-1].get_content()

# The log and the summary say why a notice wasn't sent, on one line, and it stays due.
for address, refusal, cause in [
    ("nobody", "550 5.1.1 no such user", "550 5.1.1 no such user"),
    ("nobody", "552 5.2.2 mailbox full", "552 5.2.2 mailbox full"),
    ("nobody", "550-no \x1b[2Jsuch\r\n550 user here", "[2Jsuch user here"),
    ("later", "", "451 try later"),
]:
    relay.refusal = refusal
    add_failing_site("di", f"{address}@example.com")
    os.remove("state/last-summary")
    logged = once(relay, "starttls").stderr
    summary = relay.mail_to("office")[-1].get_content()
    assert cause in logged and "notice due, but not sent yet" in summary
    assert cause in summary.splitlines()[-1] and "\x1b" not in logged + summary
    assert summary.splitlines()[-2] == "Problems:"

# The log alone can say why no mail at all is sent.
assert "535 wrong password" in once(relay, "starttls", password="guess").stderr
assert "doesn't offer STARTTLS" in once(Relay(), "starttls").stderr

# A relay may repeat what it was sent, but the password still isn't logged.
for echo in ["guess", base64.b64encode(b"guess").decode(), base64.b64encode(b"\0office\0guess").decode()]:
    relay.login_refusal = f"535 bad login: {echo}"
    logged = once(relay, "starttls", password="guess").stderr
    assert "535 bad login" in logged and echo not in logged
