"""Starts the built server and calls it, for the scripts in test/ and slow/."""
import contextlib, json, os, subprocess, time, urllib.error, urllib.request

PORT = int(os.environ["PORT"])
ADMIN = "the-admin-token-for-this-test"
MAX_CLAIMS, MAX_PROOFS, MAX_USES = QUOTAS = 10_000, 25_000, 100_000


def wait_for_server(port):
    for _ in range(300):
        try:
            return urllib.request.urlopen(f"http://127.0.0.1:{port}/healthz")
        except OSError:
            time.sleep(0.1)
    raise SystemExit("the server didn't start")


@contextlib.contextmanager
def serving(*ports, runner=()):
    """Runs a copy of the server on each port. They all start at once."""
    command = [*runner, os.environ["PROGRAM"]]
    copies = [subprocess.Popen(command, env={**os.environ, "ADMIN_TOKEN": ADMIN, "PORT": str(port)}) for port in ports]
    try:
        for port in ports:
            wait_for_server(port)
        yield
    finally:
        for copy in copies:
            copy.terminate()
            copy.wait()


def send(token, method, path, body=None, headers={}, port=PORT):
    """Returns the reply's status and its JSON."""
    request = urllib.request.Request(
        f"http://127.0.0.1:{port}{path}",
        method=method,
        data=None if body is None else json.dumps(body).encode(),
        headers={"authorization": f"Bearer {token}", "content-type": "application/json", **headers},
    )
    try:
        reply = urllib.request.urlopen(request, timeout=120)
    except urllib.error.HTTPError as refusal:
        reply = refusal
    return reply.status, json.loads(reply.read() or "null")


def call(token, method, path, body=None, status=200, port=PORT):
    """Returns the JSON of a reply that has to have this status, and prints how long it took."""
    began = time.monotonic()
    actual, reply = send(token, method, path, body, port=port)
    print(f"{time.monotonic() - began:6.2f} s  {method} {path.split('/', 3)[-1]}", flush=True)
    assert actual == status, (method, path, actual, str(reply)[:300])
    return reply


def add_accounts():
    """Returns Ann's token and Bo's."""
    return [call(ADMIN, "POST", f"/accounts/{name}/token", status=201)["token"] for name in ["ann", "bo"]]


def start_project(ann, title):
    """Returns the id of a new project, with Ann as its lead and Bo as a reviewer."""
    project = call(ann, "POST", "/projects", {"title": title}, 201)["id"]
    call(ann, "PUT", f"/projects/{project}/members/bo", {"role": "reviewer"}, 204)
    return project


def cite(claim):
    return {"id": claim, "revision": 1}
