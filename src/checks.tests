// Checks that the scenes of several modules make.
import server/scenarios { Reply, TestClient }

pub fn expect_refusal(reply: Reply, code: Str, field: Str? = none) {
  expect reply.status() == 409 and reply.text_at("error") == code
  if field is some(name) { expect reply.text_at("field") == name }
}

// Sends a write while anything may fail, and then again under the same idempotency key, until it
// gets `status`.
pub fn retry_through_faults(client: TestClient, status: Int, send: fn(TestClient) -> Reply) {
  retrying = client.with_header("idempotency-key", "k")
  _ = simulate(() => send(retrying))
  expect scenarios.becomes_true(5m, () => send(retrying).end is :status(got) and got == status)
}
