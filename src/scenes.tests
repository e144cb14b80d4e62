// Helpers for the tests that run the real server on a simulated network, disk and clock.
import server/scenarios { Reply, TestClient, as_user }
import ./main

const tokens = """
  sam 1 [REDACTED]sam
  cora 2 [REDACTED]cora
  carl 2 [REDACTED]carl
  rita 3 [REDACTED]rita

  """

pub fn with_server(scene: fn()) {
  scenarios.run(main.main, files: [("tokens.txt", tokens)], scene)
}

pub fn user(name: Str) -> TestClient {
  as_user(name).with_header("authorization", "Bearer [REDACTED]{name}")
}

pub fn searcher() -> TestClient { user("sam") }
pub fn conveyancer() -> TestClient { user("cora") }
pub fn rival() -> TestClient { user("carl") }
pub fn registrar() -> TestClient { user("rita") }

// The status and the code of a refusal, as in "409 blocked".
pub fn refusal(reply: Reply) -> Text { "{reply.status()} {reply.text_at("error")}" }
