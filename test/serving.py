"""Starts the built server and calls it, for the Python scripts here and in slow/."""
import contextlib
import json
import os
import subprocess
import urllib.request

ADMIN = {"name": "admin", "password": "a long password"}
ADDS_ADMIN = {"ADMIN_NAME": ADMIN["name"], "ADMIN_PASSWORD": ADMIN["password"]}
LONGEST_TEXT = "\x01" * 2000  # JSON takes six bytes for each of these.


class Client:
    def __init__(self, url, token=None):
        self.url = url
        self.headers = {"content-type": "application/json"}
        if token is not None:
            self.headers["authorization"] = "Bearer " + token

    def anonymous(self):
        return Client(self.url)

    def send(self, method, path, body=None):
        """Returns the reply's bytes, and raises an error unless its status is 2xx."""
        data = None if body is None else json.dumps(body).encode()
        request = urllib.request.Request(self.url + path, data, self.headers, method=method)
        with urllib.request.urlopen(request, timeout=60) as reply:
            return reply.read()

    def get(self, path):
        return json.loads(self.send("GET", path))

    def post(self, path, body):
        return json.loads(self.send("POST", path, body))

    def put(self, path, body):
        return json.loads(self.send("PUT", path, body))


@contextlib.contextmanager
def server(program, **settings):
    """Gives a client who's logged in as the admin. It ends by killing the server, as in a crash."""
    env = {**os.environ, "HOST": "127.0.0.1", **settings}
    url = f"http://{env['HOST']}:{env['PORT']}"
    with subprocess.Popen([program], env=env, stdout=subprocess.PIPE) as process:
        try:
            process.stdout.readline()  # It says that it's ready.
            yield Client(url, Client(url).post("/login", ADMIN)["token"])
        finally:
            process.kill()
