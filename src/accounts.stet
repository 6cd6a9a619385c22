// People's accounts and sessions.
import server/api_keys_sql
import server/auth
import server/http { Anyone, NoLimit, Request, SignedIn }
import server/members
import server/members_sql
import server/verbs { Verbs }

pub const accounts = members_sql.Accounts {}

// A bearer token is either a script's key or a person's session. A key only gets into the routes
// whose `caller_kinds` has "key".
pub fn sign_in(request: http.SignInRequest) -> auth.SignIn<Text> {
  by_key = api_keys_sql.by_api_key(request.bearer(), members_sql.account_of)
  if by_key is :unknown { members_sql.identify_caller(request, accounts) } else { by_key }
}

pub fn add_routes(edit router: http.Router<Text>) {
  // The library limits how often one address may sign up, and slows down whoever guesses passwords.
  router.with(members.slow, group => {
    group.write("POST /accounts", (_: Anyone<NoLimit>, request: Request) => {
      members.sign_up_by_name(request, accounts)
    })

    group.write("POST /login", (_: Anyone<NoLimit>, request: Request) => {
      members.log_in_by_name(request, accounts)
    })
  })

  router.write("POST /logout", (caller: SignedIn<Text>, request: Request) => {
    members.log_out(request, caller, accounts)
  })
}
