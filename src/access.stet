// Who the caller is, and whose pieces they may handle.
// The manager's tokens come from a setting, and members' from the store.
import codec
import server/auth
import server/config
import server/http
import server/saved_state { Tx }
import ./load { Piece }
import ./state { database, manager_role, member_role }

pub type Manager = http.Staff<Text>

pub fn sign_in(managers: config.Tokens, request: http.SignInRequest) -> auth.SignIn<Text> {
  if auth.verify_token(request.bearer(), managers) is some(proof) {
    return auth.by_proof(proof, manager_role)
  }

  auth.by_hash(request.bearer(), hash => {
    (id, _) =
      database.state().members.find(it => it.token_hash, codec.hex(hash)) else return :unknown
    :found(id, member_role)
  })
}

pub data Person { id: Text, is_manager: Bool }

pub fn reader(caller: http.SignedIn<Text>) -> Person {
  Person { id: caller.id, is_manager: caller.role >= manager_role }
}

// Who a change is for, which a handler can't set.
pub fn writer(tx: Tx) -> Person {
  Person { id: tx.user_id, is_manager: tx.role >= manager_role }
}

pub fn Person.may_handle(self, piece: Piece) -> Bool { @is_manager or piece.owner == @id }
