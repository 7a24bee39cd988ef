#!/usr/bin/env python3
"""Runs the built program against an SMTP relay on a real socket, with real TLS, and reads its mail
with Python's own parsers. Each test starts in a folder of its own, so any can be run alone:

    PROGRAM=tmp/main test/mail.py -k password
"""
import base64
import csv
import decimal
import email
import email.policy
import io
import os
import pathlib
import random
import re
import shutil
import socket
import ssl
import string
import subprocess
import tempfile
import threading
import unittest
from fractions import Fraction

PROGRAM = os.path.abspath(os.environ["PROGRAM"])
PASSWORD = "swordfish"
HEADER = "element,amplitude,phase\n"

# The relay's certificate is made once, and no test changes it.
TLS_FOLDER = tempfile.TemporaryDirectory()
CERTIFICATE = os.path.join(TLS_FOLDER.name, "relay.pem")
KEY = os.path.join(TLS_FOLDER.name, "relay.key")


def setUpModule():
    unittest.addModuleCleanup(TLS_FOLDER.cleanup)
    request = (
        "openssl req -x509 -newkey rsa:2048 -nodes -days 2 -subj /CN=relay"
        " -addext subjectAltName=IP:127.0.0.1 -addext basicConstraints=critical,CA:FALSE"
    )
    subprocess.run(
        [*request.split(), "-keyout", KEY, "-out", CERTIFICATE], check=True, capture_output=True
    )


class Relay(threading.Thread):
    """Serves one connection. `security` is starttls, tls or plain. It gives `refusal` for the
    addresses in `refused`, and at `refused_step`, which is a command, "greeting" or "message"."""

    def __init__(
        self, security, refused=("gone@example.org",), refusal="550 no such user", refused_step=None
    ):
        super().__init__(daemon=True)
        self.security, self.refused, self.refusal = security, refused, refusal
        self.refused_step = refused_step
        self.listener = socket.create_server(("127.0.0.1", 0))
        self.port = self.listener.getsockname()[1]
        self.commands, self.recipients, self.mail = [], [], None
        self.connection, self.is_encrypted = None, False
        self.start()

    def encrypt(self):
        context = ssl.SSLContext(ssl.PROTOCOL_TLS_SERVER)
        context.load_cert_chain(CERTIFICATE, KEY)
        self.connection = context.wrap_socket(self.connection, server_side=True)
        self.lines = self.connection.makefile("rb")
        self.is_encrypted = True

    def say(self, reply):
        self.connection.sendall(reply.encode() + b"\r\n")

    def run(self):
        with self.listener:
            self.connection, _ = self.listener.accept()
        self.lines = self.connection.makefile("rb")
        if self.security == "tls":
            self.encrypt()
        self.say(self.refusal if self.refused_step == "greeting" else "220 ready")
        try:
            while line := self.lines.readline().decode().strip():
                self.answer(line)
        except OSError:
            pass  # The program doesn't wait for the reply to its QUIT.
        finally:
            self.lines.close()
            self.connection.close()

    def answer(self, line):
        command = line.split()[0]
        self.commands.append(command)
        if command == self.refused_step:
            self.say(self.refusal)
        elif command == "EHLO":
            can_upgrade = self.security == "starttls" and not self.is_encrypted
            self.say("250-relay\r\n250 " + ("STARTTLS" if can_upgrade else "AUTH PLAIN"))
        elif command == "STARTTLS":
            self.say("220 go ahead")
            self.encrypt()
        elif command == "AUTH":
            login = base64.b64decode(line.split()[2]).decode().split("\0")[1:]
            self.say("235 ok" if login == ["array", PASSWORD] else f"535 {login} is wrong")
        elif command == "RCPT" and any(f"<{address}>" in line for address in self.refused):
            self.say(self.refusal)
        elif command == "RCPT":
            self.recipients.append(line[len("RCPT TO:<"):-1])
            self.say("250 ok")
        elif command == "DATA":
            self.say("354 go ahead")
            rows = iter(self.lines.readline, b".\r\n")
            message = b"".join(row.removeprefix(b".") for row in rows)
            self.mail = email.message_from_bytes(message, policy=email.policy.default)
            self.say(self.refusal if self.refused_step == "message" else "250 queued")
        else:
            self.say("250 ok")


class ImpatientRelay(Relay):
    """Reads `max_bytes` of the message, gives `refusal` if it has one, and hangs up."""

    def __init__(self, security, max_bytes, refusal):
        self.max_bytes = max_bytes
        super().__init__(security, refusal=refusal)

    def answer(self, line):
        if line != "DATA":
            return super().answer(line)
        self.connection.setsockopt(socket.SOL_SOCKET, socket.SO_RCVBUF, 1 << 18)
        self.say("354 go ahead")
        self.lines.read(self.max_bytes)
        if self.refusal:
            self.say(self.refusal)
        raise ConnectionAbortedError


class UnconfirmingRelay(Relay):
    """Takes the message, and then gives `last_words` if it has any, and hangs up."""

    def __init__(self, security, refused, refusal, last_words):
        self.last_words = last_words
        super().__init__(security, refused, refusal)

    def say(self, reply):
        if self.mail is None:
            return super().say(reply)
        if self.last_words:
            super().say(self.last_words)
        raise ConnectionAbortedError


def run(relay, options, exit_code, password=PASSWORD, program=PROGRAM, stdout=subprocess.PIPE):
    command = (
        "baseline.csv tonight.csv --phase-limit 5 --ratio-limit 1.25 --archive reports"
        f" --from array@example.org --to ann@example.org --relay 127.0.0.1:{relay.port} {options}"
    )
    settings = {**os.environ, "SMTP_PASSWORD": password, "SSL_CERT_FILE": CERTIFICATE}
    done = subprocess.run(
        [program, *command.split()], env=settings, stdout=stdout, stderr=subprocess.PIPE, text=True
    )
    assert done.returncode == exit_code, (done.returncode, done.stderr)
    assert password not in (done.stdout or "") + done.stderr
    if relay.connection:
        relay.join(10)
    return done


def attached_csv(relay, done):
    """Returns the mail's CSV, after checking that the mail is what was archived."""
    folder = pathlib.Path("reports", done.stdout.rpartition("Archived as ")[2].partition(".")[0])
    [attachment] = relay.mail.iter_attachments()
    contents = attachment.get_payload(decode=True)
    assert contents == (folder / "comparison.csv").read_bytes()
    summary = relay.mail.get_body().get_content().replace("\r\n", "\n")
    assert summary == (folder / "summary.txt").read_text()
    return contents.decode()


def write_calibration(name, readings):
    rows = (f"{element},{amplitude},{phase}\n" for element, (amplitude, phase) in readings.items())
    pathlib.Path(name).write_text(HEADER + "".join(rows))


class ProgramTest(unittest.TestCase):
    """Starts each test in a new folder, with no archive, and one element that has drifted."""

    def setUp(self):
        folder = tempfile.TemporaryDirectory()
        self.addCleanup(folder.cleanup)
        self.addCleanup(os.chdir, os.getcwd())
        os.chdir(folder.name)
        write_calibration("baseline.csv", {"A1": (1, 355)})
        write_calibration("tonight.csv", {"A1": (1, 8)})


class Security(ProgramTest):
    def test_each_kind_of_security(self):
        for security in ["starttls", "tls", "plain"]:
            login = "" if security == "plain" else "--user array"
            relay = Relay(security)
            done = run(relay, f"--security {security} {login} --to bob@example.org", 0)
            assert ("AUTH" in relay.commands) == relay.is_encrypted == (security != "plain")
            assert relay.recipients == ["ann@example.org", "bob@example.org"]
            assert "A1,flagged,phase,1,1,1,355,8,13" in attached_csv(relay, done)

    def test_password_waits_for_encryption(self):
        relay = Relay("plain")
        assert "doesn't offer STARTTLS" in run(relay, "--user array", 4).stderr
        assert "AUTH" not in relay.commands and relay.mail is None

    def test_wrong_password_is_not_echoed(self):
        done = run(Relay("starttls"), "--user array", 4, password="marlin")
        assert "the relay refused the login with 535" in done.stderr

    def test_password_is_not_echoed_after_login(self):
        for options, exit_code, ending in [
            ("", 4, "the relay answered 550 5.7.1\n"),
            ("--to bob@example.org", 5, "everyone but ann@example.org (550 5.7.1)\n"),
        ]:
            relay = Relay("starttls", ["ann@example.org"], f"550 5.7.1 not for array:{PASSWORD}")
            assert run(relay, f"--user array {options}", exit_code).stderr.endswith(ending)

    def test_encoded_password_is_not_echoed(self):
        login = base64.b64encode(f"\0array\0{PASSWORD}".encode()).decode()
        refusal = f"550 5.7.1 not allowed after AUTH PLAIN {login}"
        relay = Relay("starttls", ["ann@example.org"], refusal)
        assert login not in run(relay, "--user array", 4).stderr

    def test_no_wording_of_a_refusal_can_reveal_the_password(self):
        """A relay could spell the password in any way at all. So after a run with a login, what's
        printed has to be the same whatever words follow a refusal's codes."""
        rng = random.Random(1)

        def printed(step, code, lines):
            refusal = "".join(f"{code}-{line}\r\n" for line in lines[:-1]) + f"{code} {lines[-1]}"
            relay = Relay("tls", ["bob@example.org"], refusal, step)
            exit_code = 4 if step else 5
            done = run(relay, "--security tls --user array --to bob@example.org", exit_code)
            return re.sub("archived as [^,]*", "", done.stdout + done.stderr)

        def draw_line():
            alphabet = rng.choice([string.printable[:95], string.digits + ". ", PASSWORD + " é"])
            return "".join(rng.choices(alphabet, k=rng.choice([1, 9, 60, 900])))

        for step in ["greeting", "EHLO", "AUTH", "MAIL", None, "RCPT", "DATA", "message"]:
            for code, status in [(550, "5.7.1 "), (451, "")]:
                expected = printed(step, code, [f"{status}no"])
                for _ in range(5):
                    lines = [status + draw_line() for _ in range(rng.randint(1, 4))]
                    assert printed(step, code, lines) == expected, (step, lines)


class RefusedAddresses(ProgramTest):
    def test_one_bad_address_does_not_stop_the_rest(self):
        relay = Relay("starttls")
        done = run(relay, "--to gone@example.org", 5)
        assert "mailed to everyone but gone@example.org (550 no such user)" in done.stderr
        assert relay.recipients == ["ann@example.org"] and relay.mail is not None

    def test_first_address_refused(self):
        relay = Relay("starttls", refused=["ann@example.org"])
        done = run(relay, "--to bob@example.org", 5)
        assert "mailed to everyone but ann@example.org (550 no such user)" in done.stderr
        assert relay.recipients == ["bob@example.org"] and relay.mail is not None

    def test_refusal_before_an_unconfirmed_mail(self):
        for last_words in [None, "ok", "299 perhaps"]:
            for login, refusal, shown in [
                ("", "550 5.1.1 no such user", "550 5.1.1 no such user"),
                ("--user array", f"550 5.1.1 not for array:{PASSWORD}", "550 5.1.1"),
            ]:
                relay = UnconfirmingRelay("starttls", ["bob@example.org"], refusal, last_words)
                done = run(relay, f"{login} --to bob@example.org", 5)
                assert "may not have been mailed" in done.stderr and "ann@" not in done.stderr
                ending = f"didn't go to bob@example.org ({shown})\n"
                assert done.stderr.endswith(ending), done.stderr

    def test_every_address_refused(self):
        relay = Relay("starttls", refused=["ann@example.org", "bob@example.org"])
        done = run(relay, "--to bob@example.org", 4)
        assert "wasn't mailed: the relay answered 550 no such user" in done.stderr
        assert done.stdout == "" and relay.mail is None


class ExitCode101(ProgramTest):
    """This code doesn't tell whether the mail went."""

    def test_mailed_but_not_printed(self):
        relay = Relay("plain")
        with open("/dev/full", "w") as full:
            assert run(relay, "--security plain", 101, stdout=full).stderr
        assert relay.mail is not None
        assert len(list(pathlib.Path("reports").glob("*/mailed"))) == 1

    def test_copied_without_its_tls_helper(self):
        relay = Relay("plain")
        without_helper = shutil.copy(PROGRAM, "./without-helper")
        assert run(relay, "--security plain", 101, program=without_helper).stderr
        assert relay.mail is None and not os.path.exists("reports")


def write_long_report():
    """Makes the mail over 20 MB, which is more than a connection can buffer."""
    for name in ["baseline.csv", "tonight.csv"]:
        write_calibration(name, {f"{index:01000}": (1, 0) for index in range(16_000)})


class CutOffMail(ProgramTest):
    def test_mail_refused_partway(self):
        write_long_report()
        done = run(ImpatientRelay("plain", 1000, "552 too big"), "--security plain", 4)
        assert "wasn't mailed: the relay answered 552 too big" in done.stderr

    def test_unfinished_mail_is_never_in_doubt(self):
        """A relay can't deliver a mail whose end it never got, whatever it says and whenever."""
        write_long_report()
        rng = random.Random(1)
        refusals = ["552 too big", "452 out of room", "421 shutting down", "250 ok", "ok", None]
        for security in ["plain", "tls"]:
            for refusal in refusals:
                relay = ImpatientRelay(security, int(10 ** rng.uniform(0, 6)), refusal)
                done = run(relay, f"--security {security}", 4)
                if refusal and refusal[0] in "45":
                    assert f"wasn't mailed: the relay answered {refusal}" in done.stderr


def only_report():
    """Leaves one mailed report in the archive, and returns its folder."""
    if os.path.exists("reports"):
        shutil.rmtree("reports")
    run(Relay("starttls"), "", 0)
    [folder] = pathlib.Path("reports").iterdir()
    assert (folder / "mailed").read_bytes() == b""
    return folder


def larger_than_memory(path):
    with open(path, "wb") as sparse:
        sparse.truncate(1 << 40)


# Each of these puts something that can't be read in a CSV's place.
DAMAGES = [
    os.mkfifo,
    os.mkdir,
    larger_than_memory,
    lambda path: path.symlink_to("/dev/zero"),
    lambda path: path.symlink_to(path.name),
]


class PastReports(ProgramTest):
    def test_no_earlier_csv_can_stop_the_mail(self):
        for damage in DAMAGES:
            folder = only_report()
            os.mkdir(b"reports/\xff")
            (folder / "comparison.csv").unlink()
            damage(folder / "comparison.csv")
            relay = Relay("starttls")
            done = run(relay, "--changes", 0)
            assert f"Changes ({folder.name} can't be read):\nA1  new  phase\n" in done.stdout
            assert "A1,flagged,phase,1,1,1,355,8,13,new" in attached_csv(relay, done)

    def test_no_latest_csv_can_stop_the_mail(self):
        for damage in DAMAGES:
            folder = only_report()
            latest = pathlib.Path(f"{folder}-99")
            latest.mkdir()
            damage(latest / "comparison.csv")
            relay = Relay("starttls")
            done = run(relay, "--changes", 0)
            assert f"Changes since {folder.name}:\nNone.\n" in done.stdout
            assert "A1,flagged,phase,1,1,1,355,8,13,known" in attached_csv(relay, done)

    def test_no_earlier_name_can_stop_the_mail(self):
        names = [".", "\0\x1b[2J", "é" * 500_000]
        with open(only_report() / "comparison.csv", "a", encoding="utf-8", newline="") as rows:
            rows.writelines(f"{name},flagged,phase,1,1,1,0,9,9\r\n" for name in names)
        relay = Relay("starttls")
        done = run(relay, "--changes", 0)
        assert relay.mail["subject"].endswith(" (3 gone)") and "\x1b" not in done.stdout
        assert "A1,flagged,phase,1,1,1,355,8,13,known" in attached_csv(relay, done)

    def test_fault_comes_back_while_an_address_is_refused(self):
        only_report()
        for phase, ending in [(356, "(1 cleared)"), (9, "(1 new)"), (8.5, "(no changes)")]:
            write_calibration("tonight.csv", {"A1": (1, phase)})
            relay = Relay("starttls")
            run(relay, "--changes --to gone@example.org", 5)
            assert relay.mail["subject"].endswith(ending), relay.mail["subject"]


def check_summary(mail, rows):
    """Checks that the subject's counts and the summary's lists agree with the CSV's rows."""
    flagged, missing, ok = (
        [row for row in rows if row["status"] == status] for status in ["flagged", "missing", "ok"]
    )
    counts = f"{len(flagged)} flagged, {len(missing)} missing, {len(ok)} ok"
    assert mail["subject"].endswith(f": {counts}")

    headline, _, flagged_list, missing_list = (
        [re.split("  +", line) for line in part.splitlines()]
        for part in mail.get_body().get_content().replace("\r\n", "\n").split("\n\n")
    )
    assert headline == [[mail["subject"]]]
    columns = ["element", "phase_change", "amplitude_ratio", "reason"]
    assert flagged_list[2:] == [[row[column] for column in columns] for row in flagged]
    assert missing_list[1:] == [[row["element"], row["reason"]] for row in missing]


class LargeArrays(ProgramTest):
    def test_large_array_against_exact_fractions(self):
        rng = random.Random(1)
        baseline, tonight = {}, {}
        for index in range(50_000):
            amplitude, phase = 10 ** rng.uniform(-6, 9), rng.uniform(-180, 180)
            if rng.random() < 0.99:
                baseline[f"E{index}"] = (repr(amplitude), repr(phase))
            if rng.random() < 0.99:
                drifted = (amplitude * rng.uniform(0.7, 1.4), (phase + rng.gauss(0, 4)) % 360)
                tonight[f"E{index}"] = tuple(f"{number:.18e}" for number in drifted)
        write_calibration("baseline.csv", baseline)
        write_calibration("tonight.csv", tonight)

        relay = Relay("starttls")
        rows = list(csv.DictReader(io.StringIO(attached_csv(relay, run(relay, "", 0)))))
        assert [row["element"] for row in rows] == list(baseline | tonight)
        check_summary(relay.mail, rows)
        for row in rows:
            was, now = baseline.get(row["element"]), tonight.get(row["element"])
            if was is None or now is None:
                assert row["status"] == "missing", row
                assert row["amplitude_ratio"] == row["phase_change"] == "", row
                continue

            ratio = Fraction(now[0]) / Fraction(was[0])
            change = 180 - (180 - Fraction(now[1]) + Fraction(was[1])) % 360
            is_flagged = abs(change) > 5 or not Fraction(4, 5) <= ratio <= Fraction(5, 4)
            assert Fraction(row["phase_change"]) == change, row
            assert Fraction(row["amplitude_ratio"]) == round(ratio, 6), row
            assert row["status"] == ("flagged" if is_flagged else "ok"), row

    def test_rounded_phases_in_a_large_array(self):
        rng = random.Random(1)
        phases = [f"{rng.uniform(-180, 180):.{rng.randint(0, 15)}f}" for _ in range(50_000)]
        tonight = {f"E{index}": (2, phase) for index, phase in enumerate(phases)}
        write_calibration("baseline.csv", {name: (1, 0) for name in tonight})
        write_calibration("tonight.csv", tonight)
        relay = Relay("starttls")
        exact_csv = attached_csv(relay, run(relay, "", 0))
        rows = list(csv.DictReader(io.StringIO(exact_csv)))

        def nearest_angle(change, places):
            step = decimal.Decimal(10) ** -places
            angle = decimal.Decimal(change).quantize(step, decimal.ROUND_HALF_UP)
            return f"{abs(angle) if angle in (0, -180) else angle:f}"

        for places in [0, 2, 6]:
            relay = Relay("starttls")
            done = run(relay, f"--phase-places {places}", 0)
            assert attached_csv(relay, done) == exact_csv
            assert done.stdout.split("\n\n")[2].splitlines()[2:] == [
                f"{row['element']:7}  {nearest_angle(row['phase_change'], places):>12}"
                f"  {row['amplitude_ratio']:>15}  {row['reason']}"
                for row in rows
            ]

    def test_changes_in_a_large_array(self):
        # An element's phase on each night, with a baseline of 0, and the change that this makes.
        kinds = [
            (0, 1, ""),
            (0, 9, "new"),
            (9, "NaN", "changed"),
            (178, -176, "moved"),
            (178, -177, "known"),
            (9, 0, "cleared"),
            (9, None, "gone"),
        ]
        elements = {f"=E{index}": kinds[index % len(kinds)] for index in range(49_000)}
        for night in [0, 1]:
            phases = {
                name: kind[night] for name, kind in elements.items() if kind[night] is not None
            }
            write_calibration("baseline.csv", {name: (1, 0) for name in phases})
            write_calibration("tonight.csv", {name: (1, phase) for name, phase in phases.items()})
            if night == 0:
                folder = only_report()

        relay = Relay("starttls")
        done = run(relay, "--changes", 0)
        rows = csv.DictReader(io.StringIO(attached_csv(relay, done)))
        assert [row["change"] for row in rows] == [elements[name][2] for name in phases]

        order = ["new", "changed", "moved", "cleared", "gone"]
        assert relay.mail["subject"].endswith(f" ({', '.join(f'7000 {word}' for word in order)})")
        heading, *lines = done.stdout.split("\n\n")[2].splitlines()
        assert heading == f"Changes since {folder.name}:"
        assert [line.split()[:2] for line in lines] == [
            [name, word] for word in order for name, kind in elements.items() if kind[2] == word
        ]


if __name__ == "__main__":
    unittest.main()
