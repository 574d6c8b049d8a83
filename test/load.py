#!/usr/bin/env python3
# Fills the built server through its real routes, and checks that no query is costly to answer.
# It measures the server's CPU time and not the wait, so a busy machine doesn't make it fail.
import http.client
import json
import os
import re
import subprocess
import sys
import tempfile
import threading
import time
from concurrent.futures import ThreadPoolExecutor
from pathlib import Path

PORT = int(os.environ["PORT"])
PASSWORD = "a-password"
MAX_CPU_SECONDS = 1
MAX_REPLY_BYTES = 3_000_000  # A full queue has 50 cases, each with two posts of up to 20 KB.
LARGEST_TEXT_BYTES = 1_900_000  # A request's body may have 2 MB.
HIGHEST_LIMIT = 100_000
LARGEST_POST = "😀" * 5_000
LARGEST_REASON = "😀" * 1_000
LARGEST_REMARK = "😀" * 280
SUPPLIED_TYPES = ["User", "Staff", "State", "Now"]
USUAL_VALUES = {
    "Int": 1,
    "Period": "all_time",
    "Query": {"search": "", "filter": "", "sort": "", "page": 1, "page_size": 25},
}

failures = []


class Client:
    def __init__(self):
        self.cookies = ""
        self.per_thread = threading.local()

    def post(self, route, arguments):
        if not hasattr(self.per_thread, "connection"):
            self.per_thread.connection = http.client.HTTPConnection("127.0.0.1", PORT, timeout=60)
        body = json.dumps(arguments, ensure_ascii=False).encode()
        headers = {"content-type": "application/json", "cookie": self.cookies}
        self.per_thread.connection.request("POST", f"/_calls/{route}", body, headers)
        reply = self.per_thread.connection.getresponse()
        if cookies := reply.headers.get_all("set-cookie"):
            self.cookies = "; ".join(cookie.split(";")[0] for cookie in cookies)
        return reply.status, reply.read()

    def send(self, route, **arguments):
        status, body = self.post(route, arguments)
        assert status == 200, f"{route} got {status}: {body[:200]}"
        return json.loads(body)


def signed_in(name):
    client = Client()
    client.send("account/sign_in", email=f"{name}@example.com", password=PASSWORD)
    return client


def for_all(items, call):
    with ThreadPoolExecutor(32) as pool:
        return list(pool.map(call, items))


# A new server, with the same people as src/team.tests and the highest limits.
class Forum:
    def __enter__(self):
        self.folder = tempfile.TemporaryDirectory()
        self.log = Path(self.folder.name, "log")
        settings = {
            "DATA": f"{self.folder.name}/data",
            "SMTP": "log",
            "ADMIN_EMAIL": "lead@example.com",
            "ADMIN_PASSWORD": PASSWORD,
        }
        with self.log.open("w") as log:
            self.server = subprocess.Popen(
                [os.environ["PROGRAM"]], env=os.environ | settings, stdout=log, stderr=log
            )
        try:
            self.wait_for_log("listening on")
            self.lead = signed_in("lead")
            self.mo, self.nia = self.invited("mo", "moderator"), self.invited("nia", "moderator")
            self.ann, self.bo = self.invited("ann", "member"), self.invited("bo", "member")
            highest = {"posts": HIGHEST_LIMIT, "flags": HIGHEST_LIMIT}
            self.lead.send("limits/set", change={"was": self.lead.send("limits/current"), "now": highest})
        except BaseException:
            self.__exit__()
            raise
        return self

    def __exit__(self, *_):
        self.server.kill()
        self.server.wait()
        self.folder.cleanup()

    def wait_for_log(self, pattern):
        for _ in range(600):
            if found := re.search(pattern, self.log.read_text(), re.DOTALL):
                return found
            time.sleep(0.05)
        sys.exit(f"The server never logged {pattern}:\n{self.log.read_text()}")

    def mailed_code(self, name):
        return self.wait_for_log(rf'to "{name}@example.com".*?/reset#(\w+)"')[1]

    def invited(self, name, role):
        self.lead.send("people/invite", name=name, email=f"{name}@example.com", role=role)
        Client().send("reset/set_password", code=self.mailed_code(name), password=PASSWORD)
        return signed_in(name)

    def add_rule(self, title):
        return self.lead.send("house_rules/add", wording={"title": title, "text": "Just that."})

    def start_topic(self, title, text):
        return self.ann.send("forum/start_topic", title=title, text=text)

    def reply(self, topic_id, text):
        self.ann.send("forum/reply", topic_id=topic_id, text=text)

    def post_ids(self, topic_id):
        count = self.bo.send("forum/thread", id=topic_id, page=1)["paging"]["page_count"]
        pages = [self.bo.send("forum/thread", id=topic_id, page=n + 1) for n in range(count)]
        return [post["id"] for page in pages for post in page["posts"]]

    def flag(self, post_id, rule_id):
        self.bo.send("flags/add", post_id=post_id, rule_id=rule_id)

    def judge_oldest_queued(self, moderator, choice):
        ids = [brief["id"] for brief in moderator.send("reviews/queue")["oldest"]]
        verdict = {"choice": choice, "remark": LARGEST_REMARK}
        for_all(ids, lambda id: moderator.send("reviews/give_verdict", id=id, **verdict))
        return ids

    # Ann appeals a removal and Bo a keep. The case has to be decided.
    def appeal(self, post_id, rule_id, choice):
        appellant = self.ann if choice == "remove" else self.bo
        appellant.send("appeals/add", post_id=post_id, rule_id=rule_id, reason=LARGEST_REASON)

    def cpu_seconds(self):
        fields = Path(f"/proc/{self.server.pid}/stat").read_text().rsplit(")", 1)[1].split()
        return (int(fields[11]) + int(fields[12])) / os.sysconf("SC_CLK_TCK")

    # Returns the reply's status.
    def check_is_cheap(self, client, route, arguments):
        before = self.cpu_seconds()
        status, body = client.post(route, arguments)
        seconds = self.cpu_seconds() - before
        if status >= 500 or seconds > MAX_CPU_SECONDS or len(body) > MAX_REPLY_BYTES:
            cost = f"{len(body):,} bytes after {seconds:.1f} s"
            failures.append(f"{route} got {status} and {cost}: {str(arguments)[:60]}")
        return status


def repeated(text):
    return text * (LARGEST_TEXT_BYTES // len(text.encode()))


# Every query in src/, so that one that's added later is tried too. Each comes with the types of the
# parameters that its caller gives.
def queries():
    for file in sorted(Path(__file__).resolve().parent.parent.glob("src/*.stet")):
        for name, declared in re.findall(r"^export query (\w+)\(([^)]*)\)", file.read_text(), re.M):
            parameters = re.findall(r"(\w+): (\w+)", declared)
            given = {key: kind for key, kind in parameters if kind not in SUPPLIED_TYPES}
            yield f"{file.stem}/{name}", given


def usual_arguments(parameters, text=""):
    values = USUAL_VALUES | {"Text": text}
    return {name: values[kind] for name, kind in parameters.items()}


# Yields copies of `value`, in each of which one of its texts has been replaced.
def with_each_text(value, text):
    if isinstance(value, str):
        yield text
    elif isinstance(value, dict):
        for name, part in value.items():
            yield from (value | {name: changed} for changed in with_each_text(part, text))


def a_long_request_is_read_only_once():
    with Forum() as forum:
        rule_id = forum.add_rule("Be kind")
        for_all(range(1_000), lambda n: forum.flag(forum.start_topic(f"{n}", "Hi"), rule_id))
        arguments = {"search": repeated("é"), "page": 1}
        assert forum.check_is_cheap(forum.bo, "forum/topics", arguments) == 200

        for text in [repeated("é"), repeated("h i "), repeated("rule:a,")]:
            for route, parameters in queries():
                for arguments in with_each_text(usual_arguments(parameters), text):
                    for client in [forum.mo, forum.lead]:
                        forum.check_is_cheap(client, route, arguments)


def a_search_of_the_longest_remarks_is_cheap():
    with Forum() as forum:
        rule_id = forum.add_rule("Be kind")
        for_all(range(1_500), lambda n: forum.flag(forum.start_topic(f"{n}", "Hi"), rule_id))
        for moderator in [forum.mo, forum.nia]:
            while forum.judge_oldest_queued(moderator, "keep"):
                pass

        every_part = " ".join(LARGEST_REMARK[:n] for n in range(1, 281))
        for search, total in [(LARGEST_REMARK, 1_500), (every_part, 1_500), (repeated("😀"), 0)]:
            query = USUAL_VALUES["Query"] | {"search": search}
            forum.check_is_cheap(forum.lead, "case_log/list", {"query": query})
            assert forum.lead.send("case_log/list", query=query)["total"] == total


# Lower limits only make this take more days or more accounts, since nothing is ever deleted.
def a_flood_of_flags_breaks_no_screen():
    with Forum() as forum:
        rule_ids = [forum.add_rule(f"Rule {n}") for n in range(10)]
        topic_id = forum.start_topic("Flood", LARGEST_POST)
        for_all(range(1_499), lambda _: forum.reply(topic_id, LARGEST_POST))
        post_ids = forum.post_ids(topic_id)
        for rule_id in rule_ids:
            for_all(post_ids, lambda post_id: forum.flag(post_id, rule_id))

        arguments = {"query": USUAL_VALUES["Query"]}
        if forum.check_is_cheap(forum.lead, "case_log/list", arguments) != 200:
            failures.append("The lead can't see the table of cases.")

        for _ in range(10):
            forum.judge_oldest_queued(forum.mo, "remove")
            forum.judge_oldest_queued(forum.nia, "remove")

        case_id = forum.mo.send("reviews/queue")["oldest"][0]["id"]
        check_every_query(forum, ["", topic_id, rule_ids[0], case_id])


def a_flood_of_appeals_breaks_no_screen():
    with Forum() as forum:
        rule_id = forum.add_rule("Be kind")
        topic_id = forum.lead.send("forum/start_topic", title="Flood", text=LARGEST_POST)
        for_all(range(2_000), lambda _: forum.reply(topic_id, LARGEST_POST))
        post_ids = forum.post_ids(topic_id)[1:]
        case_ids = []
        for choice, flagged in [("keep", post_ids[:1_000]), ("remove", post_ids[1_000:])]:
            for_all(flagged, lambda post_id: forum.flag(post_id, rule_id))
            for moderator in [forum.mo, forum.nia]:
                while judged := forum.judge_oldest_queued(moderator, choice):
                    case_ids += judged if moderator is forum.mo else []
            for_all(flagged, lambda post_id: forum.appeal(post_id, rule_id, choice))

        decision = {"answer": "overturn", "note": "😀" * 400}
        for_all(case_ids[::2], lambda id: forum.lead.send("appeal_queue/decide", id=id, **decision))
        assert forum.lead.send("appeal_queue/count") == 1_000
        check_every_query(forum, ["", topic_id, rule_id, case_ids[0]])


# The last link is tried at once, while the server is still clearing the invitations before it.
def a_flood_of_invitations_keeps_no_lead_in_place():
    with Forum() as forum:
        lee = forum.invited("lee", "lead")
        lee_id = forum.lead.send("people/list")[-1]["id"]
        invite = lambda name: lee.send("people/invite", name="Pat", email=f"{name}@example.com", role="lead")
        for_all(range(20_000), invite)
        invite("last")
        code = forum.mailed_code("last")

        ousting = {"id": lee_id, "is_disabled": True}
        assert forum.check_is_cheap(forum.lead, "people/set_disabled", ousting) == 200
        choose = lambda code: Client().post("reset/set_password", {"code": code, "password": PASSWORD})
        assert choose(code) == choose("no-such-code")
        assert not any(person["is_invited"] for person in forum.lead.send("people/list"))


# Each query has to answer someone, with one of `texts` as its text.
def check_every_query(forum, texts):
    for route, parameters in queries():
        statuses = [
            forum.check_is_cheap(client, route, usual_arguments(parameters, text))
            for client in [forum.ann, forum.bo, forum.mo, forum.lead]
            for text in (texts if "Text" in parameters.values() else [""])
        ]
        if 200 not in statuses:
            failures.append(f"{route} answered nobody")


if not Path("/proc/self/stat").exists():
    Path(os.environ["SKIP_FILE"]).write_text("It reads CPU time from /proc.")
    sys.exit()

a_long_request_is_read_only_once()
a_search_of_the_longest_remarks_is_cheap()
a_flood_of_flags_breaks_no_screen()
a_flood_of_appeals_breaks_no_screen()
a_flood_of_invitations_keeps_no_lead_in_place()
sys.exit("\n".join(failures) or 0)
