#!/usr/bin/env python3
"""Runs the built server with a large team, and checks the manager's list against a plain model.
Then it gives all of the work to one person, and checks that the server is still quick.
Next, it looks ahead for a large team whose tasks repeat every week.
Last, it brings someone back from as many absences in a row as they can plan."""
import contextlib, datetime, http.client, json, os, pathlib, random, re, socket, subprocess
import tempfile, time

PEOPLE, ABSENCES_EACH, TASKS = 60, 8, 5000
PASSWORD = "a-long-password"
TODAY = datetime.date.today()
WEEKLY_TASKS = 1000
MANY_ABSENCES, MANY_NOTES, MANY_FINISHES = 366, 500, 500
LONG_TITLE = "".join(random.Random(1).choices("abcdefghijklmnopqrstuvwxyzé", k=200))
SLOWEST_SECONDS = 1.5  # The slowest query needs a tenth of this, but the machine may be busy.


class Server:
    def __init__(self, port, log_path):
        self.port, self.log_path, self.cookie = port, log_path, ""

    def call(self, export, expected_status=200, **arguments):
        with contextlib.closing(http.client.HTTPConnection("127.0.0.1", self.port, timeout=30)) as link:
            headers = {"content-type": "application/json", "cookie": self.cookie,
                       "origin": f"http://127.0.0.1:{self.port}"}
            link.request("POST", f"/_calls/{export}", json.dumps(arguments), headers)
            reply = link.getresponse()
            body = reply.read()
        assert reply.status == expected_status, (export, reply.status, body)
        self.cookie = reply.getheader("set-cookie", self.cookie).split(";")[0]
        return json.loads(body)

    def mailed_codes(self):
        with open(self.log_path) as log:
            return re.findall(r"/reset#([\w.-]+)", log.read())

    def is_up(self):
        with socket.socket() as probe:
            return probe.connect_ex(("127.0.0.1", self.port)) == 0


def wait_until(is_ready):
    deadline = time.monotonic() + 30
    while not is_ready():
        assert time.monotonic() < deadline, "the server took too long"
        time.sleep(0.02)


@contextlib.contextmanager
def running_server():
    port = int(os.environ["PORT"])
    with tempfile.TemporaryDirectory() as folder, open(f"{folder}/log", "w") as log:
        settings = {"PORT": str(port), "DATA": f"{folder}/data", "SMTP": "log",
                    "ADMIN_EMAIL": "admin@example.com", "ADMIN_PASSWORD": PASSWORD}
        process = subprocess.Popen([os.environ["PROGRAM"]], env=settings, stdout=log, stderr=log)
        try:
            server = Server(port, log.name)
            wait_until(server.is_up)
            yield server
        finally:
            process.terminate()
            process.wait()


def hire(server, count):
    for number in range(count):
        server.call("people/invite", name=f"Person {number}", email=f"p{number}@example.com",
                    role="colleague")
    wait_until(lambda: len(server.mailed_codes()) == count)
    for code in server.mailed_codes():
        server.call("reset/set_password", code=code, password=PASSWORD)
    return [person["id"] for person in server.call("people/list")]


def is_uncovered(deputies, person, day):
    for _ in range(PEOPLE + 2):
        if (person, day) not in deputies:
            return person is None
        person = deputies[person, day]
    return True


def timed(server, export, **arguments):
    began = time.monotonic()
    result = server.call(export, **arguments)
    seconds = time.monotonic() - began
    print(f"{export}: {seconds * 1000:.0f} ms")
    assert seconds < SLOWEST_SECONDS, f"{export} took {seconds:.1f} s"
    return result


# Everything is a few days off, so that a run at midnight gets the same answer.
def date(day):
    return str(TODAY + datetime.timedelta(day + 3))


def plan_absences(server, people, dice):
    deputies = {}
    for person in people:
        for month in range(ABSENCES_EACH):
            first, last = sorted(month * 30 + dice.randrange(30) for _ in range(2))
            deputy = dice.choice([other for other in people if other != person] + [None] * 5)
            leave = {"first_day": date(first), "last_day": date(last), "deputy_id": deputy}
            server.call("absences/add", person_id=person, leave=leave)
            deputies.update({(person, day): deputy for day in range(first, last + 1)})
    return deputies


def check_whole_team(server):
    server.call("account/sign_in", email="admin@example.com", password=PASSWORD)
    people, dice = hire(server, PEOPLE), random.Random(1)
    deputies = plan_absences(server, people, dice)

    expected = set()
    for number in range(TASKS):
        owner, due = dice.choice(people), dice.randrange(ABSENCES_EACH * 30)
        details = {"title": f"Task {number}", "due": date(due), "instructions": "Words. " * 40}
        task_id = server.call("work/add", owner_id=owner, details=details)
        if is_uncovered(deputies, owner, due):
            expected.add(task_id)

    assert expected == {task["id"] for task in timed(server, "gaps/list")["when_due"]}
    assert timed(server, "gaps/count") == len(expected) > 0
    assert timed(server, "search/tasks", status="open", query={})["total"] == TASKS
    timed(server, "desk/today")
    timed(server, "team/current")
    timed(server, "people/invite", expected_status=400, name=f"person  {PEOPLE - 1}",
          email="other@example.com", role="colleague")
    timed(server, "people/invite", name="İ" * 100, email="other@example.com", role="colleague")
    timed(server, "people/invite", expected_status=400, name="ı" * 100, email="third@example.com",
          role="colleague")


def signed_in(server, email):
    client = Server(server.port, server.log_path)
    client.call("account/sign_in", email=email, password=PASSWORD)
    return client, client.call("account/me")["id"]


# These come from the source, so that a query that's added later is timed too.
def every_query():
    found = [(f"{path.stem}/{name}", "Staff" in parameters)
             for path in sorted(pathlib.Path(__file__).resolve().parents[1].glob("src/*.stet"))
             for name, parameters in re.findall(r"export query (\w+)\(([^)]*)", path.read_text())]
    assert ("desk/today", False) in found
    return found


def check_one_busy_owner(server):
    server.call("account/sign_in", email="admin@example.com", password=PASSWORD)
    hire(server, 2)
    (owner, owner_id), (deputy, deputy_id) = (signed_in(server, f"p{n}@example.com") for n in (0, 1))
    for number in range(TASKS):
        details = {"title": LONG_TITLE, "due": date(number % (2 * MANY_ABSENCES)),
                   "instructions": "Words. " * 40}
        task_id = owner.call("work/add", owner_id=owner_id, details=details)
    for _ in range(MANY_NOTES):
        server.call("notes/add", task_id=task_id, text="Words. " * 40)
    for day in range(0, 2 * MANY_ABSENCES, 2):
        leave = {"first_day": date(day), "last_day": date(day), "deputy_id": deputy_id}
        owner.call("absences/add", person_id=owner_id, leave=leave)

    arguments = {"cards/one": {"id": task_id}, "notes/list": {"task_id": task_id},
                 "last_time/one": {"task_id": task_id},
                 "search/tasks": {"status": "open", "query": {}}}
    for export, is_for_managers in every_query():
        for client in [server] if is_for_managers else [server, owner, deputy]:
            timed(client, export, **arguments.get(export, {}))

    coming = deputy.call("desk/today")["coming"]
    assert len(coming) == MANY_ABSENCES and sum(len(loan["tasks"]) for loan in coming) == TASKS // 2

    # Every word is in every title, so none of them cuts the search short.
    words = [LONG_TITLE[at:at + size] for size in range(3, 30) for at in range(170)]
    for search in LONG_TITLE, " ".join(words[:50]):
        assert timed(owner, "search/tasks", status="open", query={"search": search})["total"] == TASKS
    for search in LONG_TITLE + "s", " ".join(words), " ".join(map(str, range(250_000))):
        timed(owner, "search/tasks", expected_status=400, status="open", query={"search": search})


def check_weekly_tasks(server):
    server.call("account/sign_in", email="admin@example.com", password=PASSWORD)
    people, dice = hire(server, PEOPLE), random.Random(2)
    deputies = plan_absences(server, people, dice)

    expected = {}
    for number in range(WEEKLY_TASKS):
        # Half are two thousand years overdue, which mustn't make looking ahead any slower.
        owner, due = dice.choice(people), dice.randrange(7) - 7 * dice.choice([0, 104_000])
        details = {"title": f"Task {number}", "due": date(due), "instructions": "Words. " * 40,
                   "repeat": {"interval": {"weeks": 1}}}
        task_id = server.call("work/add", owner_id=owner, details=details)
        gaps = [day for day in range(ABSENCES_EACH * 30)
                if day > due and (day - due) % 7 == 0 and is_uncovered(deputies, owner, day)]
        if gaps:
            expected[task_id] = (date(gaps[0]), len(gaps) - 1)

    found = timed(server, "gaps/list")
    assert expected == {gap["id"]: (gap["day"], gap["more_count"]) for gap in found["later"]}
    counted = expected.keys() | {task["id"] for task in found["when_due"]}
    assert timed(server, "gaps/count") == len(counted) > 0
    deputy, _ = signed_in(server, "p0@example.com")
    assert any(loan["tasks"] for loan in timed(deputy, "desk/today")["coming"])
    timed(server, "cards/one", id=task_id)
    seen, longest_note = {"id": task_id, "revision": 1}, "𝔸" * 2000
    timed(server, "work/finish", expected_status=400, seen=seen, note=longest_note + "a")
    timed(server, "work/finish", seen=seen, note=longest_note)
    assert [note["text"] for note in server.call("notes/list", task_id=task_id)] == [longest_note]


def check_coming_back(server):
    server.call("account/sign_in", email="admin@example.com", password=PASSWORD)
    hire(server, 1)
    owner_id = server.call("account/me")["id"]
    deputy, deputy_id = signed_in(server, "p0@example.com")

    def go_away(first, last):
        leave = {"first_day": date(first), "last_day": date(last), "deputy_id": deputy_id}
        server.call("absences/add", person_id=owner_id, leave=leave)

    def planned():
        return server.call("team/current")["roster"]["colleagues"][owner_id]["absences"]

    go_away(-6, 0)
    for _ in range(MANY_FINISHES):
        details = {"title": LONG_TITLE, "due": date(0)}
        task_id = server.call("work/add", owner_id=owner_id, details=details)
        deputy.call("work/finish", seen={"id": task_id, "revision": 1})
    for day in reversed(range(1, MANY_ABSENCES)):
        go_away(day, day)

    assert timed(deputy, "search/tasks", status="finished", query={})["total"] == MANY_FINISHES
    timed(server, "absences/come_back", person_id=owner_id, seen={"absences": planned(), "has_left": False})
    assert planned() == []
    assert timed(deputy, "search/tasks", status="finished", query={})["total"] == 0


if __name__ == "__main__":
    for check in check_whole_team, check_one_busy_owner, check_weekly_tasks, check_coming_back:
        with running_server() as started:
            check(started)
