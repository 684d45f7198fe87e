// Who may call. The service keeps one workshop's books, and only its owner signs in.

import keys
import server/auth
import server/http { Staff }

// Every handler takes this first, so the library refuses anyone else before the handler runs.
pub type Owner = Staff<Text>

pub const owner_role = 1

pub fn sign_in(request: http.SignInRequest, owner_token: keys.Key) -> auth.SignIn<Text> {
  proof = auth.verify_key("OWNER_TOKEN", request.bearer(), owner_token) catch e {
    return auth.key_unavailable(e)
  }

  auth.by_proof_lookup(proof, _ => :found("owner", owner_role))
}
