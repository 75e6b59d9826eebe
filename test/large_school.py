#!/usr/bin/env python3
# Runs a round, its follow-up and a new intake at a large school, through the built server. Each
# student's place and reasons are compared with a version of deferred acceptance that's written
# differently, in which everyone applies at once. The first two rounds have two stages, and each
# supervisor's applicants are compared too. Everyone is reminded as each round starts.
import collections, concurrent.futures, contextlib, csv, http.client, io, json, os, random, re, subprocess, time, uuid

STUDENTS, SUPERVISORS, PROJECTS_EACH, CHOICES = 300, 50, 4, 12
PASSWORD = "a-long-password"


class Client:
    """Each has its own loopback address, as it would if each person had their own machine."""

    def __init__(self, number):
        self.address = (f"127.0.{number // 250}.{number % 250 + 1}", 0)
        self.headers = {}

    def request(self, method, path, body=None):
        headers = {**self.headers, "content-type": "application/json", "idempotency-key": str(uuid.uuid4())}
        connection = http.client.HTTPConnection("127.0.0.1", os.environ["PORT"], 60, self.address)
        with contextlib.closing(connection):
            connection.request(method, path, body, headers)
            reply = connection.getresponse()
            text = reply.read().decode("utf-8-sig")
        assert reply.status == 200, (path, reply.status, text)
        if cookie := reply.getheader("set-cookie"):
            self.headers["cookie"] = cookie.split(";")[0]
        return text

    def call(self, export, **arguments):
        return json.loads(self.request("POST", f"/_calls/{export}", json.dumps(arguments)))

    def sign_in(self, name):
        self.call("account/sign_in", email=f"{name}@example.com", password=PASSWORD)
        return self


def wait_for(answer):
    for _ in range(600):
        with contextlib.suppress(ConnectionError):
            if found := answer():
                return found
        time.sleep(0.1)
    raise TimeoutError()


def in_parallel(work, items):
    with concurrent.futures.ThreadPoolExecutor(4) as pool:
        return dict(zip(items, pool.map(work, items)))


def enroll(coordinator, students, supervisors):
    """Invites everyone, and returns a signed-in client for each name."""
    for side, names in [("student", students), ("supervisor", supervisors)]:
        invitees = [{"name": name, "email": f"{name}@example.com"} for name in names]
        coordinator.call("people/invite", invitees=invitees, side=side)

    everyone = students + supervisors

    def mailed_codes():
        codes = dict(re.findall(r"(\w+)@example\.com.*\n.*/reset#([\w.-]+)", open("log").read()))
        return len(codes) == len(everyone) and codes

    codes = wait_for(mailed_codes)

    def accept(name):
        client = Client(1 + everyone.index(name))
        client.call("reset/set_password", code=codes[name], password=PASSWORD)
        return client.sign_in(name)

    return in_parallel(accept, everyone)


def expected_places(choices, rankings, projects, loads):
    remaining = {student: list(titles) for student, titles in choices.items()}
    while True:
        applied = {student: titles[0] for student, titles in remaining.items() if titles}
        held = {}
        for supervisor, ranking in rankings.items():
            taken = []
            for student in ranking:
                title = applied.get(student)
                if title in projects and projects[title]["supervisor"] == supervisor:
                    if len(taken) < loads[supervisor] and taken.count(title) < projects[title]["size"]:
                        taken.append(title)
                        held[student] = title
        if held == applied:
            return held
        for student in applied.keys() - held.keys():
            remaining[student].pop(0)


def expected_reasons(titles, place, places, projects, loads):
    """What blocked each of the titles above `place`."""
    on_project = collections.Counter(places.values())
    with_supervisor = collections.Counter(projects[title]["supervisor"] for title in places.values())

    def reason(title):
        if title not in projects:
            return "withdrawn"
        if on_project[title] == projects[title]["size"]:
            return "project_full"
        supervisor = projects[title]["supervisor"]
        return "supervisor_full" if with_supervisor[supervisor] == loads[supervisor] else "not_offered"

    return [(title, reason(title)) for title in titles[: titles.index(place) if place else None]]


def shown_result(student, number):
    result = student.call("home/overview", round=number)["standing"]["student_result"]
    missed = [(it["listing"]["advert"]["title"], it["obstacle"]) for it in result["missed"]]
    return result.get("place") and result["place"]["advert"]["title"], missed


def check_applicants(coordinator, clients, supervisors, choices, projects, is_locked):
    """`choices` are those of the students who take part, and `projects` are those on offer."""
    started = time.monotonic()
    counts = {row["name"]: row.get("applicants") for row in coordinator.call("progress/latest")["supervisors"]}
    print(f"The coordinator's progress took {time.monotonic() - started:.2f} s.")
    for name in supervisors:
        ranking = clients[name].call("rankings/mine")
        if not is_locked:
            assert ranking.get("applicants") is None and counts.get(name) is None, name
            continue
        own = {title for title, it in projects.items() if it["supervisor"] == name}
        expected = {student: own & set(titles) for student, titles in choices.items() if own & set(titles)}
        names = {it["id"]: it["name"] for it in ranking["candidates"]}
        shown = {names[it["id"]]: {project["title"] for project in it["projects"]} for it in ranking["applicants"]}
        assert shown == expected and counts.get(name, 0) == len(expected), name


def check_reminders(coordinator, number, named, unnamed=()):
    expected = [*named, *unnamed]
    start = len(open("log").read())
    started = time.monotonic()
    shown = coordinator.call("reminders/preview", round=number)
    assert coordinator.call("reminders/send", round=number) == shown
    print(f"Asking about {len(expected)} reminders and sending them took {time.monotonic() - started:.2f} s.")
    assert sorted(it["name"] for it in shown["named"]) == sorted(named)

    def mailed():
        return re.findall(r"(\w+)@example\.com.*Reminder: ", open("log").read()[start:])

    wait_for(lambda: len(mailed()) >= len(expected))
    assert sorted(mailed()) == sorted(expected)


def has_two_stages(number):
    return number < 3


def open_round(coordinator, number, kind):
    schedule = {"title": "Theses", "due": "2999-01-01"}
    coordinator.call("rounds/open", schedule=schedule, kind=kind, is_two_stage=has_two_stages(number))


def open_intake(number, rng, coordinator, clients, supervisors):
    """Returns the projects and the loads."""
    projects = {
        f"{name} {number}.{n}": {"supervisor": name, "size": rng.randint(1, 3)}
        for name in supervisors
        for n in range(PROJECTS_EACH)
    }
    loads = {name: rng.randint(0, 7) for name in supervisors}

    open_round(coordinator, number, "new_intake")
    for name, load in loads.items():
        if load != 1:
            clients[name].call("projects/set_load", round=number, load={"was": 1, "now": load})
    for title, project in projects.items():
        advert = {"title": title, "area": "optics", "method": "theory", "description": "", "size": project["size"]}
        clients[project["supervisor"]].call("projects/add", round=number, advert=advert)
    return projects, loads


def open_follow_up(number, rng, coordinator, clients, projects, loads, places):
    """Some supervisors raise their loads. Returns what `places` have left of each limit."""
    open_round(coordinator, number, "follow_up")
    projects_left = {title: dict(project) for title, project in projects.items()}
    loads_left = {name: load + rng.randint(0, 4) for name, load in loads.items()}
    for name, load in loads_left.items():
        clients[name].call("projects/set_load", round=number, load={"was": loads[name], "now": load})
    for title in places.values():
        projects_left[title]["size"] -= 1
        loads_left[projects[title]["supervisor"]] -= 1

    shown = {it["advert"]["title"]: (it["places_left"], it["load_left"]) for it in coordinator.call("catalog/list")}
    assert shown == {title: (it["size"], loads_left[it["supervisor"]]) for title, it in projects_left.items()}
    return projects_left, loads_left


def run_round(number, rng, coordinator, clients, students, projects, loads):
    """Returns the places that were given, and the projects that were still on offer."""
    supervisors, projects = list(loads), dict(projects)
    choices = {name: rng.sample(list(projects), CHOICES) for name in students}
    rankings = {name: rng.sample(students, len(students) // 3) for name in supervisors}
    choices[students[0]] = []
    applicants = {
        name: {student for student in students if any(projects[title]["supervisor"] == name for title in choices[student])}
        for name in supervisors
    }
    for name in supervisors[:5] if has_two_stages(number) else []:  # These rank none of their applicants.
        rankings[name] = [students[0]] + [it for it in rankings[name] if it not in applicants[name] | {students[0]}]
    offering = {it["supervisor"] for it in projects.values()}
    with_places = {it["supervisor"] for it in projects.values() if it["size"] > 0}
    with_room = [name for name in supervisors if loads[name] > 0 and (name in with_places or name not in offering)]
    ids = {person["name"]: person["id"] for person in coordinator.call("people/list")}
    ids |= {it["advert"]["title"]: it["id"] for it in coordinator.call("catalog/list")}

    def hand_in(name):
        export, entries = ("choices/change", choices[name]) if name in choices else ("rankings/change", rankings[name])
        for entry in entries:
            clients[name].call(export, round=number, step={"add": ids[entry]})

    check_reminders(coordinator, number, students if has_two_stages(number) else students + with_room)
    in_parallel(hand_in, students + supervisors)
    check_reminders(coordinator, number, students[:1])
    if has_two_stages(number):
        coordinator.call("rounds/lock", seen=coordinator.call("rounds/list")[0], due="2999-02-01")
        unnamed = [name for name in with_room if applicants[name] and applicants[name].isdisjoint(rankings[name])]
        assert unnamed
        check_reminders(coordinator, number, [], unnamed)
    check_applicants(coordinator, clients, supervisors, choices, projects, has_two_stages(number))

    # Some projects are withdrawn, and some people are out at closing and then come back.
    for title in rng.sample(list(projects), 10):
        clients[projects.pop(title)["supervisor"]].call("projects/set_withdrawn", id=ids[title], is_withdrawn=True)
    absent = {name: "student" for name in students[-3:]} | {name: "supervisor" for name in rng.sample(supervisors, 3)}
    for name in absent:
        coordinator.call("people/set_side", id=ids[name], side=None)
    started = time.monotonic()
    coordinator.call("closing/close", seen=coordinator.call("rounds/list")[0])
    print(f"Closing round {number} took {time.monotonic() - started:.2f} s.")
    for name, side in absent.items():
        coordinator.call("people/set_side", id=ids[name], side=side)

    choices = {name: titles for name, titles in choices.items() if name not in absent}
    projects = {title: it for title, it in projects.items() if it["supervisor"] not in absent}
    check_applicants(coordinator, clients, supervisors, choices, projects, has_two_stages(number))
    places = expected_places(choices, rankings, projects, loads)
    assert len(choices) / 3 < len(places) < len(choices), len(places)

    rows = csv.DictReader(io.StringIO(coordinator.request("GET", f"/rounds/{number}/placements.csv")))
    assert {row["Student"]: row["Project"] for row in rows} == {name: places.get(name, "") for name in choices}
    assert {it["advert"]["title"] for it in coordinator.call("catalog/list")} == projects.keys()

    reasons_seen = set()
    for name, titles in choices.items():
        missed = expected_reasons(titles, places.get(name), places, projects, loads)
        assert shown_result(clients[name], number) == (places.get(name), missed), name
        reasons_seen.update(reason for _, reason in missed)
    assert len(reasons_seen) == 4, reasons_seen

    return places, projects


def run_school():
    rng = random.Random(1)
    students = [f"student{n}" for n in range(STUDENTS)]
    supervisors = [f"supervisor{n}" for n in range(SUPERVISORS)]
    coordinator = wait_for(lambda: Client(0).sign_in("admin"))
    clients = enroll(coordinator, students, supervisors)

    projects, loads = open_intake(1, rng, coordinator, clients, supervisors)
    places, projects = run_round(1, rng, coordinator, clients, students, projects, loads)
    students = [name for name in students if name not in places]

    projects, loads = open_follow_up(2, rng, coordinator, clients, projects, loads, places)
    places, _ = run_round(2, rng, coordinator, clients, students, projects, loads)
    students = [name for name in students if name not in places]

    projects, loads = open_intake(3, rng, coordinator, clients, supervisors)
    run_round(3, rng, coordinator, clients, students, projects, loads)


settings = {"ADMIN_EMAIL": "admin@example.com", "ADMIN_PASSWORD": PASSWORD, "SMTP": "log"}
with open("log", "w") as log:
    server = subprocess.Popen([os.environ["PROGRAM"]], env={**os.environ, **settings}, stdout=log, stderr=log)
    try:
        run_school()
    finally:
        server.kill()
        server.wait()
