"""What the scripts share, to start the built server and call it."""
import http.client, json, os, subprocess, time

RELAYS, LEGS, LANES = 10_000, 20, 10
PASSWORD = "hana at the pool"


def call(cookie, method, path, body=None, expected=200):
    connection = http.client.HTTPConnection("127.0.0.1", int(os.environ["PORT"]), timeout=60)
    headers = {"content-type": "application/json", **({"cookie": cookie} if cookie else {})}
    connection.request(method, path, None if body is None else json.dumps(body), headers)
    reply = connection.getresponse()
    text = reply.read().decode()
    connection.close()
    assert expected in (None, reply.status), (method, path, reply.status, text)
    return reply, text


def timed_get(cookie, path):
    began = time.monotonic()
    _, text = call(cookie, "GET", path)
    print(f"GET {path}: {len(text)} characters in {time.monotonic() - began:.2f} s")
    return text


def sign_in():
    reply, _ = call(None, "POST", "/session", {"name": "hana", "password": PASSWORD}, 204)
    return reply.getheader("set-cookie").split(";")[0]


def sql(statements):
    command = ["psql", "-q", "-v", "ON_ERROR_STOP=1", os.environ["DATABASE_URL"], "-c", statements]
    subprocess.run(command, check=True)


def run(check):
    settings = {**os.environ, "HEAD_REFEREE": "hana", "HEAD_REFEREE_PASSWORD": PASSWORD}
    with subprocess.Popen([os.environ["PROGRAM"]], env=settings, stdout=subprocess.PIPE) as server:
        try:
            assert server.stdout.readline().startswith(b"ready")
            check()
        finally:
            server.terminate()
    assert server.returncode == 0
