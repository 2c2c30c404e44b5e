// The tables.
import server/api_keys_sql
import server/cached
import server/db
import server/db_group
import server/db_rules
import server/idempotency_sql
import server/members_sql
import server/owned
import server/session_sql

pub type Migrations {}

// At startup the server runs any of these that it hasn't run before. To change a table, add a step
// at the end, and never edit one that has run.
pub Migrations is db.Schema {
  steps = [
    db.app_id("8aa9f4c503092ba7"),
    idempotency_sql.create_table,
    members_sql.create_table,
    session_sql.create_table,
    owned.create_memberships_table,
    // A parent's id is less than its children's. That rules out cycles, and a list in the order of
    // ids has each parent before its children.
    db.step(
      "create_node",
      """
        create table node (
          id bigserial primary key,
          org text not null,
          parent bigint check (parent < id),
          kind text not null check (kind in ('organization', 'department', 'project')),
          name text not null,
          check ((kind = 'organization') = (parent is null)),
          unique (org, id),
          unique (org, parent, name),
          foreign key (org, parent) references node (org, id));
        create unique index one_root on node (org) where parent is null
        """,
    ),
    db_group.create_table,
    // A row repeats its node's parent, so that a tree can be loaded from this table alone.
    db.step(
      "create_quota",
      """
        create table quota (
          org text not null,
          resource text not null,
          node bigint not null,
          parent bigint check (parent < node),
          usage_limit bigint not null check (usage_limit >= 0),
          reserve bigint not null check (reserve >= 0),
          metered bigint not null check (metered >= 0),
          held bigint not null check (held >= 0),
          total bigint not null check (total >= 0),
          primary key (org, resource, node),
          foreign key (org, node) references node (org, id))
        """,
    ),
    // A grant is kept after it's released, since an agent's late report may still name it.
    db.step(
      "create_usage_grant",
      """
        create table usage_grant (
          id bigserial primary key,
          org text not null,
          resource text not null,
          node bigint not null,
          holder text not null,
          amount bigint not null,
          held bigint not null check (held between 0 and amount),
          granted_at timestamptz not null default now(),
          foreign key (org, resource, node) references quota (org, resource, node));
        create index open_grants on usage_grant (org, id) where held > 0;
        create index open_grants_by_holder on usage_grant (org, holder, id) where held > 0
        """,
    ),
    // No rule sums a node's open grants, since each write would slow as they piled up.
    db_rules.on_update("grant_only_shrinks", "usage_grant", "new.held <= old.held"),
    cached.create_table,
    api_keys_sql.create_table,
    api_keys_sql.membership_foreign_key,
    db.step(
      "create_monthly_usage",
      """
        create table monthly_usage (
          org text not null,
          resource text not null,
          node bigint not null,
          month date not null,
          added numeric(38) not null check (added >= 0),
          freed numeric(38) not null check (freed >= 0),
          metered numeric(38) not null check (metered >= 0),
          refused numeric(38) not null check (refused >= 0),
          primary key (org, resource, node, month),
          foreign key (org, resource, node) references quota (org, resource, node))
        """,
    ),
    db_rules.always(
      "history_adds_up",
      "quota",
      """
        metered + held = (
          select coalesce(sum(m.added - m.freed), 0) from monthly_usage m
          where m.org = quota.org and m.resource = quota.resource and m.node = quota.node)
        """,
    ),
    // An older build would take no notice of restarts, and give finance the wrong figures.
    db.step(
      "add_restarted",
      "alter table monthly_usage add restarted bigint not null default 0 check (restarted >= 0)",
    ).block_rollback(),
    db_rules.always(
      "history_adds_up_with_restarts",
      "quota",
      """
        metered + held = (
          select coalesce(sum(m.added - m.freed - m.restarted), 0) from monthly_usage m
          where m.org = quota.org and m.resource = quota.resource and m.node = quota.node)
        """,
    ),
    db_rules.drop("history_adds_up"),
    // A resource has no row until its setting is first changed. A month is written as 2027-03.
    db.step(
      "create_restart_schedule",
      """
        create table restart_schedule (
          org text not null,
          resource text not null,
          is_monthly boolean not null,
          month text not null,
          primary key (org, resource))
        """,
    ),
    // A removed node keeps its row, for the monthly reports, and gives up its name. An older build
    // would list it.
    db.step(
      "add_removed_in",
      """
        alter table node add removed_in date, drop constraint node_org_parent_name_key;
        create unique index sibling_names on node (org, parent, name) where removed_in is null
        """,
    ).block_rollback(),
    // Its quotas are deleted, and its grants and figures aren't. The rows that are already in those
    // tables needn't be scanned, since each has a quota, and so a node.
    db.step(
      "grants_outlast_quotas",
      """
        alter table usage_grant drop constraint usage_grant_org_resource_node_fkey,
          add foreign key (org, node) references node (org, id) not valid
        """,
    ),
    db.step(
      "figures_outlast_quotas",
      """
        alter table monthly_usage drop constraint monthly_usage_org_resource_node_fkey,
          add foreign key (org, node) references node (org, id) not valid
        """,
    ),
  ]
}
