"""What the scripts share: starting the built server, and calling it as a member of the team."""
import contextlib
import http.client
import json
import os
import re
import subprocess
import time

PORT = int(os.environ["PORT"])
PASSWORD = "a-long-enough-password"


class Refused(Exception):
    def __init__(self, export, status, body):
        super().__init__(f"{export}: {status} {body}")
        self.status = status


class Person:
    def __init__(self):
        self.cookie = ""

    def call(self, export, **arguments):
        headers = {"content-type": "application/json", "cookie": self.cookie}
        connection = http.client.HTTPConnection("127.0.0.1", PORT, timeout=60)
        try:
            connection.request("POST", f"/_calls/{export}", json.dumps(arguments), headers)
            reply = connection.getresponse()
            body = reply.read()
        finally:
            connection.close()
        if reply.status >= 300:
            raise Refused(export, reply.status, body.decode())
        self.cookie = reply.getheader("set-cookie", self.cookie).split(";")[0]
        return json.loads(body or "null")


def wait_for(what, find):
    deadline = time.monotonic() + 60
    while time.monotonic() < deadline:
        if found := find():
            return found
        time.sleep(0.05)
    raise TimeoutError(what)


def is_serving():
    try:
        http.client.HTTPConnection("127.0.0.1", PORT).connect()
        return True
    except OSError:
        return False


@contextlib.contextmanager
def running_server(folder):
    """It's killed at the end, with no chance to tidy up."""
    settings = {
        "DATA": f"{folder}/data",
        "SMTP": "log",
        "ADMIN_EMAIL": "lead@example.com",
        "ADMIN_PASSWORD": PASSWORD,
    }
    with open(f"{folder}/log", "a") as log:
        server = subprocess.Popen([os.environ["PROGRAM"]], env=os.environ | settings, stdout=log, stderr=log)
    try:
        wait_for("the server", is_serving)
        yield
    finally:
        server.kill()
        server.wait()


def signed_in(name):
    person = Person()
    person.call("account/sign_in", email=f"{name}@example.com", password=PASSWORD)
    return person


def invited(lead, name, folder):
    """With SMTP=log, the server prints each invitation's link."""

    def codes():
        with open(f"{folder}/log") as log:
            return re.findall(r"/reset#([\w.-]+)", log.read())

    earlier = len(codes())
    lead.call("people/invite", name=name, email=f"{name}@example.com", role="analyst")
    code = wait_for("an invitation", lambda: codes()[earlier:])[0]
    Person().call("reset/set_password", code=code, password=PASSWORD)
    return signed_in(name)
