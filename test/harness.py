"""A mail relay on the loopback address, and sample input, for the scripts in this folder."""
import base64
import datetime
import email
import email.policy
import json
import os
import pathlib
import socketserver
import subprocess
import threading
import time


class Session(socketserver.BaseRequestHandler):
    def reply(self, text):
        self.connection.sendall(text.encode() + b"\r\n")

    def use(self, connection):
        self.connection, self.lines = connection, connection.makefile("rb")

    def secure(self):
        self.use(self.server.tls.wrap_socket(self.request, server_side=True))

    def converse(self):
        self.use(self.request)
        if self.server.is_implicit:
            self.secure()
        self.reply("220 hello")
        while line := self.lines.readline():
            words = line.split()
            if words[0] == b"EHLO":
                starttls = "250-STARTTLS\r\n" if self.server.tls else ""
                self.reply(f"250-hello\r\n{starttls}250 AUTH PLAIN")
            elif words[0] == b"STARTTLS":
                self.reply("220 go on")
                self.secure()
            elif words[0] == b"AUTH":
                is_right = base64.b64decode(words[2]) == b"\0office\0hunter2"
                self.reply("235 ok" if is_right else self.server.login_refusal)
            elif words[0] == b"RCPT" and b"<nobody@" in line:
                self.reply(self.server.refusal)
            elif words[0] == b"RCPT" and b"<hangup@" in line:
                return
            elif words[0] == b"DATA":
                self.reply("354 go on")
                self.receive()
            else:
                self.reply("250 ok")

    def receive(self):
        body = b""
        while (line := self.lines.readline()) != b".\r\n":
            if not line:
                return
            body += line
        mail = email.message_from_bytes(body, policy=email.policy.default)
        if "<later@" in mail["to"]:
            return self.reply("451 try later")
        self.server.mail.append(mail)
        self.server.before_last_reply()
        if not self.server.loses_reply:
            return self.reply("250 queued")
        self.connection.shutdown(2)

    def handle(self):
        try:
            self.converse()
        except OSError:
            pass  # The program has hung up, as it does if it doesn't trust the certificate.


class Relay(socketserver.ThreadingTCPServer):
    daemon_threads = True

    def __init__(self, tls=None, is_implicit=False):
        super().__init__(("127.0.0.1", 0), Session)
        self.tls, self.is_implicit, self.loses_reply, self.mail = tls, is_implicit, False, []
        self.before_last_reply = lambda: None
        self.refusal, self.login_refusal = "550 no such user", "535 wrong password"
        threading.Thread(target=self.serve_forever, daemon=True).start()

    def mail_to(self, name):
        return [mail for mail in self.mail if f"<{name}@" in mail["to"]]

    def address(self):
        return f"127.0.0.1:{self.server_address[1]}"

    def command(self, name, security="plain"):
        return [os.environ["PROGRAM"], name, "--config", "etc", "--uploads", "uploads",
                "--state", "state", "--relay", self.address(), "--security", security]


def write(path, text):
    pathlib.Path(path).parent.mkdir(parents=True, exist_ok=True)
    pathlib.Path(path).write_text(text)


def write_settings(**others):
    os.makedirs("uploads", exist_ok=True)
    write("etc/settings.json", json.dumps({
        "company": "Peak Solar", "email": "office@peak.example", "phone": "555-0100",
        "utc_offset_hours": 0, "summary_hour": 0, **others}))


def write_site(name, address=None):
    """The site is on the equator, so that the season doesn't matter."""
    write(f"etc/sites/{name}.json", json.dumps({
        "owner": f"Zoë {name}", "email": address or f"{name}@example.com", "latitude": 0,
        "longitude": 0, "tilt": 5, "azimuth": 180, "peak_watts": 4000, "shading": [[0] * 24]}))


def date(days_ago):
    today = datetime.datetime.now(datetime.timezone.utc).date()
    return str(today - datetime.timedelta(days_ago))


def log_path(name, days_ago):
    return f"uploads/{name}_{date(days_ago)}.csv"


def clear_day(produced_wh):
    """The site expects 21 to 25 kWh."""
    rows = [f"{hour},{produced_wh / 10},720" if 7 <= hour < 17 else f"{hour},0,0" for hour in range(24)]
    return "\n".join(["hour,energy_wh,irradiance_wh_m2", *rows, ""])


def write_short_days(name, days_ago):
    for age in days_ago:
        write(log_path(name, age), clear_day(9000))


def run_timed(command):
    """Runs one of the program's commands, which has to succeed, and prints how long it took."""
    began = time.monotonic()
    run = subprocess.run(command, capture_output=True, text=True, check=True)
    print(f"{command[1]} took {time.monotonic() - began:.1f} s")
    return run


def wait_for(condition):
    deadline = time.monotonic() + 30
    while not condition():
        assert time.monotonic() < deadline, "timed out"
        time.sleep(0.05)
