"""What the scripts share: starting the built program, and calling it and its database."""
import contextlib
import itertools
import json
import os
import subprocess
import time
import urllib.error
import urllib.request

ADMIN = "the admin's token for tests"
PROMPTLY = 10  # seconds
TABLES = ["study", "network", "relationship", "probe", "observation"]
schemas = (f"run_{n}" for n in itertools.count(1))


@contextlib.contextmanager
def new_service():
    """Runs the program on new, empty tables, and gives a researcher's token."""
    schema, url = next(schemas), os.environ["DATABASE_URL"]
    sql(f"create schema {schema}")
    os.environ["PGOPTIONS"] = f"-c search_path={schema}"  # for `sql`
    url += f"{'&' if '?' in url else '?'}schema={schema}"
    settings = {**os.environ, "ADMIN_TOKEN": ADMIN, "DATABASE_URL": url}
    server = subprocess.Popen([os.environ["PROGRAM"]], env=settings)
    try:
        yield wait_for_server()
    finally:
        server.terminate()
        server.wait()


def wait_for_server():
    for _ in range(300):
        try:
            return add_researcher("ann")
        except urllib.error.URLError:
            time.sleep(0.1)
    raise SystemExit("the server didn't start")


def sql(statement):
    command = ["psql", "-qAt", os.environ["DATABASE_URL"], "-c", statement]
    return subprocess.run(command, check=True, stdout=subprocess.PIPE, text=True).stdout.strip()


def idle():
    """Does at once what Postgres does in an idle minute: it takes statistics of the tables, and
    plans by them from then on. They aren't taken again by chance, so a later study is new to it."""
    sql("; ".join(f"alter table {table} set (autovacuum_enabled = false)" for table in TABLES))
    sql(f"vacuum analyze {', '.join(TABLES)}")


@contextlib.contextmanager
def holding(locks):
    """Keeps the requests that need what this statement locks waiting, as slow work would."""
    command = ["psql", "-qAt", os.environ["DATABASE_URL"]]
    with subprocess.Popen(command, stdin=subprocess.PIPE, stdout=subprocess.PIPE, text=True) as psql:
        print(f"begin; {locks}; select 1;", file=psql.stdin, flush=True)
        assert psql.stdout.readline()
        yield


def wait_for_a_queue(size=1):
    deadline = time.time() + PROMPTLY
    while int(sql("""
        select count(*) from pg_stat_activity
        where datname = current_database() and wait_event_type = 'Lock'""")) < size:
        assert time.time() < deadline, "too few requests waited for a lock"


def call(token, path, body=None, status=200, method=None, within=None):
    data = None if body is None else json.dumps(body, separators=(",", ":")).encode()
    headers = {"authorization": f"Bearer {token}", "content-type": "application/json"}
    request = urllib.request.Request(os.environ["URL"] + path, data, headers, method=method)
    started = time.time()
    try:
        reply = urllib.request.urlopen(request, timeout=within)
    except urllib.error.HTTPError as refusal:
        reply = refusal
    except TimeoutError:
        raise SystemExit(f"{request.get_method()} {path} wasn't answered within {within} s")
    text = reply.read()
    assert reply.status in (status if isinstance(status, tuple) else [status]), (path, reply.status, text[:300])
    if body is None:
        print(f"{time.time() - started:6.2f} s  {request.get_method()} {path}", flush=True)
    return json.loads(text) if text else None


def delete(token, path, status=204):
    call(token, path, status=status, method="DELETE", within=PROMPTLY)


def add_researcher(name):
    return call(ADMIN, "/researchers", {"name": name}, 201)["token"]


def add_study(token):
    """Returns the new study's path."""
    return f"/studies/{call(token, '/studies', {'name': 'World'}, 201)['id']}"


def enter(token, path, name, rows, batch=20_000):
    started = time.time()
    for at in range(0, len(rows), batch):
        call(token, f"{path}/{name}", {name: rows[at:at + batch]}, 204)
    print(f"{time.time() - started:6.2f} s  entering {len(rows)} {name}", flush=True)


def network(asn, country):
    return {"asn": asn, "name": f"AS{asn}", "country": country}
