#!/usr/bin/env python3
"""Gives the built server the most parts that it allows, and a run far longer than anyone would crank."""
import http.client, json, os, subprocess, time, uuid


class Client:
    def __init__(self, port):
        self.connection = http.client.HTTPConnection("127.0.0.1", port, timeout=60)
        self.headers = {"Content-Type": "application/json", "Origin": f"http://127.0.0.1:{port}"}
        for _ in range(300):
            try:
                return self.connection.connect()
            except ConnectionRefusedError:
                time.sleep(0.1)

    def call(self, export, **arguments):
        headers = {**self.headers, "Idempotency-Key": str(uuid.uuid4())}
        self.connection.request("POST", f"/_calls/{export}", json.dumps(arguments), headers)
        reply = self.connection.getresponse()
        body = reply.read()
        assert reply.status == 200, (export, reply.status, body)
        if cookie := reply.getheader("Set-Cookie"):
            self.headers["Cookie"] = cookie.split(";")[0]
        return json.loads(body)


def crank(client):
    client.call("account/sign_in", email="ann@example.com", password="a-long-password")
    sculpture = {"sculpture_id": client.call("sculptures/add", title="Orrery")}
    for cycle in range(2, 52):
        client.call("parts/add", **sculpture, details={"name": f"Wheel {cycle}", "cycle": str(cycle)})

    run = {**sculpture, "number": 1}
    client.call("runs/start", **run, note="")
    clicks, scrapes = range(999_999, 976_000, -24), range(5, 18_500, 37)
    for kind, turns in [("click", clicks), ("scrape", scrapes)]:
        for turn in turns:
            client.call("reports/add", **run, noise={"turn": turn, "kind": kind})

    started = time.monotonic()
    found = client.call("findings/of_run", **run)
    print(f"50 dials of 1,500 noises took {time.monotonic() - started:.3f} s")
    assert len(found["noises"]) == 1_500 and found["ranking"][0]["name"] == "Wheel 24"
    assert [suspect["names"] for suspect in found["suspects"]] == [["Wheel 24"], ["Wheel 37"]]
    for dial in found["ranking"]:
        cycle = int(dial["name"].split()[1])
        assert dial["positions"] == [noise["turn"] % cycle for noise in found["noises"]]


settings = {**os.environ, "ADMIN_EMAIL": "ann@example.com", "ADMIN_PASSWORD": "a-long-password"}
server = subprocess.Popen([os.environ["PROGRAM"]], env=settings, stderr=subprocess.DEVNULL)
try:
    crank(Client(int(os.environ["PORT"])))
finally:
    server.terminate()
    server.wait()
