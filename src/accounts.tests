import keys { KeyChecks }
import server/scenarios { TestClient }
import ./scene { admin, with_server, with_token }

with scenarios
with Keys, KeyChecks = scene.fake_keys()

// Takes a new token for the account, and returns a client that sends it.
fn sign_in_to(manager: TestClient, id: Int) -> TestClient {
  with_token("account {id}", manager.post("/accounts/{id}/token", "").text_at("token"))
}

fn is_let_in(client: TestClient) -> Bool { client.get("/limits").status() == 200 }

test "a manager looks after clerks, buyers and their own token, but not other managers" {
  with_server(() => {
    (ann, bob) = (scene.add_account("ann", "manager"), scene.add_account("bob", "manager"))
    expect ann.post("/accounts", `{"name":"eve","role":"manager"}`).status() == 403
    expect ann.post("/accounts/3/token", "").status() == 403
    expect ann.post("/accounts/1/token", "").status() == 403
    expect ann.post("/accounts/99/token", "").status() == 404
    expect is_let_in(bob)

    for body in [`{"name":"cy","role":"clerk"}`, `{"name":"di","role":"buyer"}`] {
      expect is_let_in(sign_in_to(ann, ann.post("/accounts", body).int_at("id")))
    }

    expect is_let_in(sign_in_to(ann, 2)) and ann.get("/limits").status() == 401
  })
}

test "there's no token for the admin's account" {
  with_server(() => {
    reply = admin().post("/accounts/1/token", "")
    expect reply.status() == 409 and reply.text_at("code") == "admin_account"
  })
}
