#!/usr/bin/env python3
"""Runs the built server with a large team, and checks the manager's list against a plain model."""
import contextlib, datetime, http.client, json, os, random, re, socket, subprocess, tempfile, time

PEOPLE, ABSENCES_EACH, TASKS = 60, 8, 5000
PASSWORD = "a-long-password"


class Server:
    def __init__(self, port, log_path):
        self.port, self.log_path, self.cookie = port, log_path, ""

    def call(self, export, **arguments):
        with contextlib.closing(http.client.HTTPConnection("127.0.0.1", self.port, timeout=30)) as link:
            headers = {"content-type": "application/json", "cookie": self.cookie,
                       "origin": f"http://127.0.0.1:{self.port}"}
            link.request("POST", f"/_calls/{export}", json.dumps(arguments), headers)
            reply = link.getresponse()
            body = reply.read()
        assert reply.status == 200, (export, reply.status, body)
        self.cookie = reply.getheader("set-cookie", self.cookie).split(";")[0]
        return json.loads(body)

    def mailed_codes(self):
        with open(self.log_path) as log:
            return re.findall(r"/reset#([\w.-]+)", log.read())

    def is_up(self):
        with socket.socket() as probe:
            return probe.connect_ex(("127.0.0.1", self.port)) == 0


def wait_until(is_ready):
    deadline = time.monotonic() + 30
    while not is_ready():
        assert time.monotonic() < deadline, "the server took too long"
        time.sleep(0.02)


@contextlib.contextmanager
def running_server():
    port = int(os.environ["PORT"])
    with tempfile.TemporaryDirectory() as folder, open(f"{folder}/log", "w") as log:
        settings = {"PORT": str(port), "DATA": f"{folder}/data", "SMTP": "log",
                    "ADMIN_EMAIL": "admin@example.com", "ADMIN_PASSWORD": PASSWORD}
        process = subprocess.Popen([os.environ["PROGRAM"]], env=settings, stdout=log, stderr=log)
        try:
            server = Server(port, log.name)
            wait_until(server.is_up)
            yield server
        finally:
            process.terminate()
            process.wait()


def hire_everyone(server):
    for number in range(PEOPLE):
        server.call("people/invite", name=f"Person {number}", email=f"p{number}@example.com",
                    role="colleague")
    wait_until(lambda: len(server.mailed_codes()) == PEOPLE)
    for code in server.mailed_codes():
        server.call("reset/set_password", code=code, password=PASSWORD)
    return [person["id"] for person in server.call("people/list")]


def is_uncovered(deputies, person, day):
    for _ in range(PEOPLE + 2):
        if (person, day) not in deputies:
            return person is None
        person = deputies[person, day]
    return True


def timed(server, export, **arguments):
    began = time.monotonic()
    result = server.call(export, **arguments)
    print(f"{export}: {(time.monotonic() - began) * 1000:.0f} ms")
    return result


def check(server):
    server.call("account/sign_in", email="admin@example.com", password=PASSWORD)
    people, dice = hire_everyone(server), random.Random(1)

    # Everything is a few days off, so that a run at midnight gets the same answer.
    def date(day):
        return str(datetime.date.today() + datetime.timedelta(day + 3))

    deputies = {}
    for person in people:
        for month in range(ABSENCES_EACH):
            first, last = sorted(month * 30 + dice.randrange(30) for _ in range(2))
            deputy = dice.choice([other for other in people if other != person] + [None] * 5)
            leave = {"first_day": date(first), "last_day": date(last), "deputy_id": deputy}
            server.call("absences/add", person_id=person, leave=leave)
            deputies.update({(person, day): deputy for day in range(first, last + 1)})

    expected = set()
    for number in range(TASKS):
        owner, due = dice.choice(people), dice.randrange(ABSENCES_EACH * 30)
        details = {"title": f"Task {number}", "due": date(due), "instructions": "Words. " * 40}
        task_id = server.call("work/add", owner_id=owner, details=details)
        if is_uncovered(deputies, owner, due):
            expected.add(task_id)

    assert expected == {task["id"] for task in timed(server, "gaps/list")["when_due"]}
    assert timed(server, "gaps/count") == len(expected) > 0
    assert timed(server, "search/tasks", status="open", query={})["total"] == TASKS
    timed(server, "desk/today")
    timed(server, "team/current")


with running_server() as started:
    check(started)
