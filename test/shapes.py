"""The studies that several scripts use. Their rows are put there directly, which is quicker."""
from service import add_study, call, sql


def add(token, networks, sales):
    """`networks` selects each AS number and country, and `sales` each provider and customer."""
    study = add_study(token)
    key = study.split("/")[-1]
    sql(f"insert into network select {key}, asn, 'AS', country from ({networks}) n (asn, country)")
    sql(f"insert into relationship select {key}, a, 'provider_of', b from ({sales}) s (a, b)")
    return study


def two_at_home(size):
    return f"select n, case when n <= 2 then 'CL' else 'US' end from generate_series(1, {size}) n"


def add_small(token):
    return add(token, "values (1, 'CL'), (2, 'CL'), (9, 'US')", "values (9, 1), (9, 2)")


def add_ladder(token):
    """Each of 80,000 networks buys transit from the six below it."""
    return add(token, two_at_home(80_000), """
        select b - n, b from generate_series(1, 80000) b, generate_series(1, 6) n where n < b""")


def add_reports(token, study, paths):
    """Adds a probe in AS1, and a report of each path that `paths` selects. Returns its token."""
    probe = call(token, f"{study}/probes", {"name": "probe", "asn": 1}, 201)
    sql(f"""
        insert into observation (study_id, probe_id, path)
        select {study.split("/")[-1]}, {probe["id"]}, path from ({paths}) p (path)""")
    return probe["token"]


def add_tower(token):
    """500 domestic networks are below 99,000 foreign ones, which each buy transit from the one just
    below them and from up to nine more, drawn at random."""
    return add(token, """
        select generate_series(1, 99000), 'US' union all select generate_series(200001, 200500), 'CL'
        """, """
        select b - 1, b from generate_series(2, 99000) b
        union select 1 + abs(hashint4(10 * b + n)::bigint) % (b - 1), b
          from generate_series(2, 99000) b, generate_series(1, 9) n
        union select 99000, generate_series(200001, 200500) order by 2""")


def add_fan(token):
    """Each of 99,998 networks is a provider of both AS1 and AS2."""
    return add(token, two_at_home(100_000), "select * from generate_series(3, 100000) a, generate_series(1, 2) b")
