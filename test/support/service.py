"""Runs the built server for a script, which is given PROGRAM, PORT and URL."""
import json
import os
import subprocess
import urllib.error
import urllib.request

from support.batches import run_of

PASSWORD = "a long password"
OPENER = urllib.request.build_opener(urllib.request.ProxyHandler({}))


class Service:
    """A server with one member in each role, who is named for it."""

    def __init__(self, has_members=False, **settings):
        self.has_members = has_members
        self.settings = settings

    def __enter__(self):
        self.tokens = {}
        self.start()
        try:
            self.log_in("admin")
            for role in ["rig", "developer", "specialist"]:
                if not self.has_members:
                    member = {"name": role, "password": PASSWORD, "role": role}
                    self.call("admin", "POST", "/members", member, status=201)
                self.log_in(role)
        except BaseException:
            self.kill()
            raise
        return self

    def __exit__(self, *_):
        self.kill()

    def start(self):
        settings = dict(os.environ, ADMIN_NAME="admin", ADMIN_PASSWORD=PASSWORD, **self.settings)
        self.process = subprocess.Popen([os.environ["PROGRAM"]], env=settings, stdout=subprocess.PIPE)
        assert self.process.stdout.readline(), "the server didn't start"

    def kill(self):
        self.process.kill()
        self.process.wait()

    def log_in(self, name):
        reply = self.call(None, "POST", "/login", {"name": name, "password": PASSWORD})
        self.tokens[name] = reply["token"]

    def send(self, member, method, path, body=None, key=None):
        """Returns the reply's status and its JSON."""
        headers = {"Content-Type": "application/json"}
        if key:
            headers["Idempotency-Key"] = key
        if member:
            headers["Authorization"] = f"Bearer {self.tokens[member]}"
        data = None if body is None else json.dumps(body).encode()
        request = urllib.request.Request(os.environ["URL"] + path, data, headers, method=method)
        try:
            reply = OPENER.open(request, timeout=180)
        except urllib.error.HTTPError as refusal:
            reply = refusal
        text = reply.read()
        return reply.status, json.loads(text) if text else None

    def call(self, member, method, path, body=None, status=200):
        got, reply = self.send(member, method, path, body)
        assert got == status, f"{method} {path}: {got} {str(reply)[:300]}"
        return reply

    def get(self, path):
        return self.call("rig", "GET", path)

    def get_all(self, path, field):
        items, cursor = [], ""
        while cursor is not None:
            page = self.get(f"{path}?limit=200&from={cursor}")
            items += page[field]
            cursor = page["next"]
        return items

    def define(self, tests):
        return self.call("specialist", "POST", "/tests", {"tests": tests})

    def set_limit(self, function, **values):
        return self.call("specialist", "PUT", f"/functions/{function}/limit", values)["limit"]

    def upload(self, answers):
        """Takes the answers by test id, and returns the new run's path."""
        run = self.call("rig", "POST", "/runs", run_of(answers), status=201)
        return f"/runs/{run['id']}"

    def offer(self, path, body, key=None, is_in_crowd=False):
        """Sends an upload that may not fit. Returns its reply, or None if it's refused with 507.

        Only one that's sent along with others may get 500 or 503, and it's then repeated under its key.
        """
        member, saved = ("rig", 201) if path == "/runs" else ("specialist", 200)
        status, reply = self.send(member, "POST", path, body, key)
        while is_in_crowd and status in (500, 503):
            status, reply = self.send(member, "POST", path, body, key)
        if status == saved:
            return reply
        assert (status, reply["error"]) == (507, "memory"), (path, status, reply)
        return None

    def explain_and_approve(self, group, status=200, comment=None):
        explained = self.call("developer", "PUT", f"{group}/explanation", {"text": "The rounding changed."})
        approval = {"explanation_version": explained["explanation"]["version"]}
        if comment:
            approval["comment"] = comment
        return self.call("specialist", "POST", f"{group}/approve", approval, status)


def fill(sizes, offer):
    """Calls `offer` with each size in turn, until it's refused. Returns the replies to the uploads that fit."""
    replies = []
    for size in sizes:
        while reply := offer(size):
            replies.append(reply)
    return replies
