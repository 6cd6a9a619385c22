// The keys that training scripts fetch versions with. A key belongs to the team, so a job goes on
// working after whoever made its key has left.
import format
import json { Json }
import server/account
import server/api_keys_sql { Key }
import server/auth
import server/db { Page, Tx }
import server/http { Request }
import server/idempotency_sql
import server/members
import server/members_sql
import server/owned
import server/verbs { Verbs }
import ./access { Maker, Owner }
import ./accounts { accounts }

pub fn add_routes(edit router: http.Router<Text>) {
  router.with(members.slow, group => group.write("POST /teams/:team/keys", add_key))
  router.read("GET /teams/:team/keys", list_keys)
  router.change("DELETE /teams/:team/keys/:id", revoke_key)
}

data NewKey is Json { label: Text, password: account.Password }

// A key outlasts the session that makes it, so a stolen session mustn't be enough.
fn add_key(owner: Owner, request: Request, new: NewKey) -> http.Response {
  members.confirm_caller(request, owner.caller, new.password, accounts)
  idempotency_sql.write(request, owner.caller, tx => {
    token = auth.new_prefixed_token("key_")
    options = api_keys_sql.Options { sessions: accounts.sessions() }
    key = api_keys_sql.add(
      edit tx,
      owner.caller,
      new.label,
      token,
      options,
      access.key_rights(owner),
    )
    http.json(201, json.encode(key)).with_token("key", token)
  })
}

data Listed is Json { key: format.Flat<Key>, made_by: Text, maker_in_team: Bool }

fn list_keys(owner: Owner, paging: owned.Wanted<100>) -> Page<Listed> {
  keys = api_keys_sql.list(access.key_holder(owner), paging.page(), members_sql.account_of)
  ids = keys.items.map(key => key.creator)
  makers = db.all<Maker>("select * from {access.key_makers(owner, ids)} maker")
  items = keys.items.map(key => {
    maker =
      makers.first_where(each => each.id == key.creator) else panic("an account is never deleted")
    Listed { key: format.Flat(key), made_by: maker.name, maker_in_team: maker.is_in_team }
  })

  Page { items, next: keys.next }
}

fn revoke_key(owner: Owner, edit tx: Tx, id: Str) {
  api_keys_sql.revoke(edit tx, access.key_holder(owner), id)
}
