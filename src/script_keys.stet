// The keys that training scripts fetch versions with. A key belongs to the team, so a job goes on
// working after whoever made its key has left.
import json { Json }
import server/account
import server/api_keys_sql { Key }
import server/auth
import server/db { Page, Tx }
import server/http { Request }
import server/idempotency_sql
import server/members
import server/members_sql
import server/owned
import server/verbs { Verbs }
import ./access { Owner }
import ./accounts { accounts }

pub fn add_routes(edit router: http.Router<Text>) {
  router.with(members.slow, group => group.write("POST /teams/:team/keys", add_key))
  router.read("GET /teams/:team/keys", list_keys)
  router.change("DELETE /teams/:team/keys/:id", revoke_key)
}

data NewKey is Json { label: Text, password: account.Password }

// A key outlasts the session that makes it, so a stolen session mustn't be enough.
fn add_key(owner: Owner, request: Request, new: NewKey) -> http.Response {
  members.confirm_caller(request, owner.caller, new.password, accounts)
  idempotency_sql.write(request, owner.caller, tx => {
    token = auth.new_prefixed_token("key_")
    options = api_keys_sql.Options { sessions: accounts.sessions() }
    key = api_keys_sql.add(
      edit tx,
      owner.caller,
      new.label,
      token,
      options,
      access.key_rights(owner),
    )
    http.json(201, json.encode(key)).with_token("key", token)
  })
}

fn list_keys(owner: Owner, paging: owned.Wanted<100>) -> Page<Key> {
  api_keys_sql.list(access.key_holder(owner), paging.page(), members_sql.account_of)
}

fn revoke_key(owner: Owner, edit tx: Tx, id: Str) {
  api_keys_sql.revoke(edit tx, access.key_holder(owner), id)
}
