stet 55 sha384:26ddffcae810c9e652173bd82c143449b901fbec22662ef3d37be99e9c436ea6b13803723d2f2c6d0cbd96cded67af8a

// All that this program may access. If its code needs more, stet check says what to add.
limits src/main.stet
  may listen on ($HOST or 127.0.0.1):($PORT or 8080)
  may connect to $DATABASE_URL

  // One file says which rows a statement can reach. Plain SQL could reach any.
  only src/access may use server/tables
  only src/access may use server/api_keys_sql.tenant_key_rights, server/members_sql.member_names
  only src/access may use server/api_keys_sql.revoke
  only src/platform may use src/access.seats_everywhere
  only src/api_keys may use server/idempotency_sql.write
  only src/metering may use server/http.Response.any_repeat

  // Every write to a quota or a grant goes through trees.stet, whose rules are proved.
  only src/trees may use src/access.editable_quotas, src/access.editable_grants, server/db_group
  only src/restarts may use src/access.editable_schedules, src/trees.restart
  nobody may use db.unchecked

  // The stored usage is last month's until a restart is saved, and views.stet allows for that.
  only src/views, src/history may use src/access.quotas_of
  only src/views, src/nodes may use src/access.history_of
