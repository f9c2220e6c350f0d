"""What the scripts share, to start the built server and call it."""
import http.client, json, os, subprocess, time
from concurrent.futures import ThreadPoolExecutor

RELAYS, LEGS, LANES = 10_000, 20, 10
PASSWORD = "hana at the pool"


def call(cookie, method, path, body=None, expected=200):
    connection = http.client.HTTPConnection("127.0.0.1", int(os.environ["PORT"]), timeout=60)
    headers = {"content-type": "application/json", **({"cookie": cookie} if cookie else {})}
    connection.request(method, path, None if body is None else json.dumps(body), headers)
    reply = connection.getresponse()
    text = reply.read().decode()
    connection.close()
    assert expected in (None, reply.status), (method, path, reply.status, text)
    return reply, text


def call_json(cookie, method, path, body=None, expected=200):
    return json.loads(call(cookie, method, path, body, expected)[1])


def refusal(cookie, method, path, body=None):
    """Returns the code of a request that has to get 409."""
    return call_json(cookie, method, path, body, 409)["code"]


def at_once(*requests):
    """Each request is a cookie, a method, a path and a body. Returns each reply's status, or its code if that's 409."""
    def send(request):
        reply, text = call(*request, expected=None)
        return json.loads(text)["code"] if reply.status == 409 else reply.status

    with ThreadPoolExecutor(len(requests)) as pool:
        return list(pool.map(send, requests))


def entering(cookie, event, lane, team, heat=1, legs=2):
    """The request that enters a relay in meet 1."""
    return cookie, "POST", "/meets/1/relays", {"event": event, "heat": heat, "lane": lane, "team": team, "legs": legs}


def enter(*entry, **options):
    """Sends that request, and returns the relay's path."""
    return f"/relays/{call_json(*entering(*entry, **options), expected=201)['id']}"


def timed_get(cookie, path):
    began = time.monotonic()
    _, text = call(cookie, "GET", path)
    print(f"GET {path}: {len(text)} characters in {time.monotonic() - began:.2f} s")
    return text


def sign_in():
    reply, _ = call(None, "POST", "/session", {"name": "hana", "password": PASSWORD}, 204)
    return reply.getheader("set-cookie").split(";")[0]


def sql(statements):
    command = ["psql", "-q", "-v", "ON_ERROR_STOP=1", os.environ["DATABASE_URL"], "-c", statements]
    subprocess.run(command, check=True)


def run(check):
    settings = {**os.environ, "HEAD_REFEREE": "hana", "HEAD_REFEREE_PASSWORD": PASSWORD}
    with subprocess.Popen([os.environ["PROGRAM"]], env=settings, stdout=subprocess.PIPE) as server:
        try:
            assert server.stdout.readline().startswith(b"ready")
            check()
        finally:
            server.terminate()
    assert server.returncode == 0
