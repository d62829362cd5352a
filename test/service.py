"""What the scripts share: starting the built program, and calling it and its database."""
import contextlib
import itertools
import json
import os
import subprocess
import time
import urllib.error
import urllib.request

ADMIN = "the admin's token for tests"
schemas = (f"run_{n}" for n in itertools.count(1))


@contextlib.contextmanager
def new_service():
    """Runs the program on new, empty tables, and gives a researcher's token."""
    schema, url = next(schemas), os.environ["DATABASE_URL"]
    sql(f"create schema {schema}")
    os.environ["PGOPTIONS"] = f"-c search_path={schema}"  # for `sql`
    url += f"{'&' if '?' in url else '?'}schema={schema}"
    settings = {**os.environ, "ADMIN_TOKEN": ADMIN, "DATABASE_URL": url}
    server = subprocess.Popen([os.environ["PROGRAM"]], env=settings)
    try:
        yield wait_for_server()
    finally:
        server.terminate()
        server.wait()


def wait_for_server():
    for _ in range(300):
        try:
            return add_researcher("ann")
        except urllib.error.URLError:
            time.sleep(0.1)
    raise SystemExit("the server didn't start")


def sql(statement):
    command = ["psql", "-qAt", os.environ["DATABASE_URL"], "-c", statement]
    return subprocess.run(command, check=True, stdout=subprocess.PIPE, text=True).stdout.strip()


def call(token, path, body=None, status=200):
    data = None if body is None else json.dumps(body, separators=(",", ":")).encode()
    headers = {"authorization": f"Bearer {token}", "content-type": "application/json"}
    started = time.time()
    try:
        reply = urllib.request.urlopen(urllib.request.Request(os.environ["URL"] + path, data, headers))
    except urllib.error.HTTPError as refusal:
        reply = refusal
    text = reply.read()
    assert reply.status == status, (path, reply.status, text[:300])
    if body is None:
        print(f"{time.time() - started:6.2f} s  {path}", flush=True)
    return json.loads(text) if text else None


def add_researcher(name):
    return call(ADMIN, "/researchers", {"name": name}, 201)["token"]


def add_study(token):
    """Returns the new study's path."""
    return f"/studies/{call(token, '/studies', {'name': 'World'}, 201)['id']}"


def enter(token, path, name, rows):
    started = time.time()
    for at in range(0, len(rows), 20_000):
        call(token, f"{path}/{name}", {name: rows[at:at + 20_000]}, 204)
    print(f"{time.time() - started:6.2f} s  entering {len(rows)} {name}", flush=True)


def network(asn, country):
    return {"asn": asn, "name": f"AS{asn}", "country": country}
