// Who is calling, and which rows they may reach. A statement takes each table from one of these
// functions, so a handler can't reach rows that its caller may not.

import error
import json { Json }
import keys
import sql { Row }
import server/auth
import server/http { SignedIn, Staff }
import server/tables
import server/verbs { NoDatabase }

// ## Callers

// The library knows a role by its number, and takes the last one for its `Staff`.
pub type Role = game_server | designer | admin
pub Role is Json
pub Role is Row

// The first migration adds this account.
pub const admin_id = 1

data TokenOwner is Row { id: Int, role: Role }

// The admin's token is a setting. Every other is stored, as its hash.
pub fn sign_in(request: http.SignInRequest, admin_token: keys.Key) -> auth.SignIn<Text> {
  proof = auth.verify_key("ADMIN_TOKEN", request.bearer(), admin_token) catch e {
    return auth.key_unavailable(e)
  }

  if proof is not none {
    return auth.by_proof_lookup(proof, _ => :found("{admin_id}", Int(Role.admin)))
  }

  auth.by_hash(request.bearer(), hash => {
    owner = Accounts.whole().find_by_token<TokenOwner>("token_hash", hash) else return :unknown
    :found("{owner.id}", Int(owner.role))
  })
}

// An admin may do whatever the other roles may.
fn acts_as(caller: SignedIn<Text>, role: Role) -> Bool {
  caller.role == Int(role) or caller.role == Int(Role.admin)
}

// Supplies the characters and the players' collections.
pub check GameServer {}

pub GameServer is verbs.Caller<Text> {
  checks = ["game_server"]
  fn admit(take by: SignedIn<Text>, _given: (), edit _tx: NoDatabase) -> GameServer {
    if not acts_as(by, :game_server) { fail error.forbidden() }
    GameServer {}
  }
}

// Plans events. This is the role for live operations staff too.
pub check Designer {}

pub Designer is verbs.Caller<Text> {
  checks = ["designer"]
  fn admit(take by: SignedIn<Text>, _given: (), edit _tx: NoDatabase) -> Designer {
    if not acts_as(by, :designer) { fail error.forbidden() }
    Designer {}
  }
}

// ## Tables
// The service is for one game, so no row has an owner, and access goes by role.

pub type Accounts {}
Accounts is tables.Shared { name = "account" }

pub fn accounts_for_staff(_: Staff<Text>) -> sql.Writable<Accounts, sql.Everyone> {
  Accounts.rows()
}

pub type Characters {}
Characters is tables.Shared { name = "game_character" }

pub fn characters() -> sql.Rows<Characters> { Characters.rows().read_only() }

pub fn characters_to_supply(_: GameServer) -> sql.Writable<Characters, sql.Everyone> {
  Characters.rows()
}

pub type Players {}
Players is tables.Shared { name = "player" }

pub fn players() -> sql.Rows<Players> { Players.rows().read_only() }

pub fn players_to_supply(_: GameServer) -> sql.Writable<Players, sql.Everyone> { Players.rows() }

pub type Events {}
Events is tables.Shared { name = "event" }

pub fn all_events(_: Designer) -> sql.Writable<Events, sql.Everyone> { Events.rows() }

// The game server never sees a draft, so it can't show one to players.
pub fn visible_events(caller: SignedIn<Text>) -> sql.Rows<Events> {
  if acts_as(caller, :designer) { return Events.rows().read_only() }
  Events.rows().where("published_at is not null").read_only()
}
