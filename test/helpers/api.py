"""Starts the built server, and calls its routes. Each call asserts the status that it expects."""
import contextlib
import http.client
import json
import os
import subprocess
import time
from dataclasses import dataclass
from urllib.parse import urlsplit

from .tables import as_json

PASSWORD = "a long password"


@contextlib.contextmanager
def server(program=None):
    process = subprocess.Popen([program or os.environ["PROGRAM"]])
    try:
        for _ in range(300):
            with contextlib.suppress(OSError):
                if Client().send("GET", "/healthz")[0] == 200:
                    break
            time.sleep(0.1)
        yield
    finally:
        process.terminate()
        process.wait()


@dataclass
class Client:
    """`token` is a person's session, or a script's key."""

    token: str = None
    idempotency_key: str = None

    def with_idempotency_key(self, key):
        return Client(self.token, key)

    def send(self, method, path, content=b"", size=None):
        """Returns the reply's status and its body. Give a `size` if the content comes in pieces."""
        headers = {"content-type": "application/json", "content-length": size or len(content)}
        if self.token:
            headers["authorization"] = f"Bearer {self.token}"
        if self.idempotency_key:
            headers["idempotency-key"] = self.idempotency_key

        started = time.monotonic()
        with contextlib.closing(http.client.HTTPConnection(urlsplit(os.environ["URL"]).netloc)) as connection:
            connection.request(method, path, content, headers)
            reply = connection.getresponse()
            body = reply.read().decode()
        print(f"{time.monotonic() - started:6.2f} s  {reply.status}  {path.split('/vocabularies/')[-1][:60]}", flush=True)
        return reply.status, json.loads(body) if "json" in reply.getheader("content-type", "") else body

    def call(self, method, path, body, status):
        content = b"" if body is None else json.dumps(body, separators=(",", ":")).encode()
        got, reply = self.send(method, path, content)
        assert got == status, str(reply)[:300]
        return reply

    def get(self, path, status=200):
        return self.call("GET", path, None, status)

    def post(self, path, body, status=201):
        return self.call("POST", path, body, status)

    def delete(self, path):
        self.call("DELETE", path, None, 204)


def sign_up(name):
    return Client(Client().post("/accounts", {"name": name, "password": PASSWORD}, 200)["token"])


def new_team(owner):
    return Team(owner, "/teams/" + owner.post("/teams", {"name": "lab"})["id"])


@dataclass
class Team:
    owner: Client
    path: str

    def new_researcher(self, name):
        researcher = sign_up(name)
        self.owner.call("PUT", f"{self.path}/members/{name}", {"role": "researcher"}, 204)
        return researcher

    def new_key(self):
        """Returns a client that has the key, and the key's path."""
        key = self.owner.post(self.path + "/keys", {"label": "job", "password": PASSWORD})
        return Client(key["key"]), f"{self.path}/keys/{key['id']}"

    def new_vocabulary(self, name):
        self.owner.post(self.path + "/vocabularies", {"name": name})
        return self.vocabulary(name)

    def vocabulary(self, name):
        return Vocabulary(self.owner, f"{self.path}/vocabularies/{name}")


def without_defaults(**fields):
    """Leaves out what's empty or false, so that the server's own defaults are tested."""
    return {name: value for name, value in fields.items() if value}


@dataclass
class Vocabulary:
    """A vocabulary's routes, as `client` calls them."""

    client: Client
    path: str

    def used_by(self, client):
        return Vocabulary(client, self.path)

    def get(self, below=""):
        return self.client.get(self.path + below)

    def rename(self, name):
        return self.client.post(self.path + "/rename", {"name": name}, 200)

    def propose(self, merges, retract=(), with_dependents=False, status=201):
        tokens = [token.hex() for token in retract]
        body = without_defaults(merges=as_json(merges), retract=tokens, with_dependents=with_dependents)
        return self.client.post(self.path + "/proposals", body, status)

    def show(self, proposal):
        return self.get(f"/proposals/{proposal['number']}")

    def approve(self, proposal, status=201):
        return self.client.post(f"{self.path}/proposals/{proposal['number']}/approve", {}, status)

    def reject(self, proposal):
        self.client.post(f"{self.path}/proposals/{proposal['number']}/reject", {}, 204)

    def publish(self, merges, batch_size=300_000):
        """Proposes and approves the merges, and returns the last version's number."""
        for start in range(0, len(merges), batch_size):
            batch = merges[start : start + batch_size]
            proposal = self.propose(batch)
            assert self.show(proposal)["merges"] == as_json(batch)
            version = self.approve(proposal)
        return version["number"]

    def retract(self, token, with_dependents=False, status=201):
        body = without_defaults(token=token.hex(), with_dependents=with_dependents)
        return self.client.post(self.path + "/retractions", body, status)

    def download(self, number, status=200):
        return self.client.get(f"{self.path}/versions/{number}/merges.csv", status)

    def history(self, query=""):
        """Returns the items of all the pages."""
        page = self.get(f"/history?{query}")
        items = page["items"]
        while page.get("next"):
            page = self.get(f"/history?{query}&after={page['next']}")
            items += page["items"]
        return items
