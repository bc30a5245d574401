// Who the caller is. The manager's tokens come from a setting.
import server/auth
import server/config
import server/http
import ./state { manager_role }

pub type Manager = http.Staff<Text>

pub fn sign_in(managers: config.Tokens, request: http.SignInRequest) -> auth.SignIn<Text> {
  auth.by_proof(auth.verify_token(request.bearer(), managers), manager_role)
}
