#!/usr/bin/env python3
"""Hands very many organizations to a new platform account, as the built server starts."""
import subprocess

from harness import LOGIN, PSQL, must, new_org, sql, start_server, stop_server, two_servers


def new_platform_account():
    """It joins 50,000 organizations, although 50,000 other accounts come before the team's. It
    doesn't join one that's removing the team just then. Calls would take too long, so this stores those."""
    count, login = 50_000, LOGIN | {"name": "platform2"}
    team = must(200, "POST", "/login", LOGIN)["id"]
    new_org("Staying")
    leaving, _ = new_org("Leaving")
    sql(f"""
        insert into st_member (id, name, login_name, stamp)
          select 'm' || lpad(n::text, 32, '0'), 'user' || n, 'user' || n, '' from generate_series(1, {count}) n;
        insert into st_seat (tenant, who, role)
          select 'tenant:' || lpad(n::text, 32, '0'), '{team}', 'owner' from generate_series(1, {count}) n""")

    stop_server(1)
    with subprocess.Popen(PSQL, stdin=subprocess.PIPE, stdout=subprocess.PIPE, text=True) as removal:
        removal.stdin.write(f"""
            begin;
            delete from st_seat where tenant = '{leaving.removeprefix("/orgs/")}' returning role;
            select pg_sleep(2);
            commit""")
        removal.stdin.close()
        assert removal.stdout.readline() == "owner\n"
        start_server(1, login)
        removal.stdout.read()

    added = must(200, "POST", "/login", login)["id"]
    assert sql(f"select count(*) from st_seat where tenant = '{leaving.removeprefix('/orgs/')}'") == "0"
    owned = [int(sql(f"select count(*) from st_seat where who = '{who}' and role = 'owner'")) for who in (team, added)]
    assert owned[0] == owned[1] == count + 1, owned


with two_servers():
    new_platform_account()
