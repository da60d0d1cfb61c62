"""Starts the built server for a script, and calls it as the page would."""
import contextlib, http.client, json, os, subprocess, tempfile, time, uuid


class Refused(Exception):
    """Its arguments are the status, the export and the reply's body."""


class Client:
    def __init__(self, port):
        self.connection = http.client.HTTPConnection("127.0.0.1", port, timeout=60)
        self.headers = {"Content-Type": "application/json", "Origin": f"http://127.0.0.1:{port}"}
        for _ in range(300):
            try:
                return self.connection.connect()
            except ConnectionRefusedError:
                time.sleep(0.1)

    def call(self, export, **arguments):
        headers = {**self.headers, "Idempotency-Key": str(uuid.uuid4())}
        self.connection.request("POST", f"/_calls/{export}", json.dumps(arguments), headers)
        reply = self.connection.getresponse()
        body = reply.read()
        if reply.status != 200:
            raise Refused(reply.status, export, body)
        if cookie := reply.getheader("Set-Cookie"):
            self.headers["Cookie"] = cookie.split(";")[0]
        return json.loads(body)


@contextlib.contextmanager
def signed_in(**settings):
    """Gives a client of a new server, which is empty unless DATA is given."""
    email, password = "ann@example.com", "a-long-password"
    settings.update(ADMIN_EMAIL=email, ADMIN_PASSWORD=password)
    settings.setdefault("DATA", tempfile.mkdtemp(dir=os.getcwd()))
    server = subprocess.Popen([os.environ["PROGRAM"]], env={**os.environ, **settings}, stderr=subprocess.DEVNULL)
    try:
        client = Client(int(os.environ["PORT"]))
        client.call("account/sign_in", email=email, password=password)
        yield client
    finally:
        server.terminate()
        server.wait()
