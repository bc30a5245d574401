// The routes by which the manager hands out tokens. A token is shown once, and only its hash is
// stored.
import codec
import error
import json { Json }
import server/auth
import server/http { Request, Response }
import server/verbs { Verbs }
import ./access { Manager }
import ./load { Name }
import ./paging { WantedPage, members_per_page }
import ./state { Member, database }

pub fn add_routes(edit router: http.Router<Text>) {
  router.read("GET /members", list)
  router.write("POST /members", create)
  router.write("POST /members/:id/token", replace_token)
  router.write("DELETE /members/:id/token", revoke_token)
}

data MemberView is Json { id: Text, name: Text, has_token: Bool }
data MemberPage is Json { members: List<MemberView>, next: Text? }

fn view(id: Str, member: Member) -> MemberView {
  MemberView { id, name: member.name, has_token: member.token_hash is not none }
}

fn list(_: Manager, request: Request, wanted: WantedPage) -> MemberPage {
  database.read(request, state => {
    page = state.members.all().page(wanted.from, members_per_page, (id, member) => view(id, member))
    MemberPage { members: page.items, next: page.next }
  })
}

data NewMember is Json { name: Name }

fn create(manager: Manager, request: Request, new: NewMember) -> Response {
  database.write(request, manager, (state, tx) => {
    (id, token) = (tx.new_id(), auth.new_token())
    member = Member { name: new.name, token_hash: codec.hex(token.hash) }
    state.members.insert(id, member)
    http.json_of(201, view(id, member)).with_token("token", token)
  })
}

fn replace_token(manager: Manager, request: Request, id: Str) -> Response {
  database.write(request, manager, (state, _) => {
    token = auth.new_token()
    member = Member { ..error.found(state.members.get(id)), token_hash: codec.hex(token.hash) }
    state.members.put(id, member)
    http.json_of(201, view(id, member)).with_token("token", token)
  })
}

fn revoke_token(manager: Manager, request: Request, id: Str) -> Response {
  database.write(request, manager, (state, _) => {
    if not state.members.update(id, member => { member.token_hash = none }) {
      fail error.not_found()
    }

    http.empty(204)
  })
}
