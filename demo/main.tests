import system { FakeStdout }

test "the sample cart is read, and its pieces are deleted" {
  var stdout = FakeStdout.new()
  with Console = edit stdout {
    respond(sample_request, "tea", Moment.from_seconds(1_800_000_000))
  }

  protections = "SameSite=Lax; Secure; HttpOnly"
  deleted = "Max-Age=0; Expires=Thu, 01 Jan 1970 00:00:00 GMT; Path=/shop; {protections}"
  expect stdout.out.utf8_lossy().lines() == [
    "The cart held: tea, scones",
    "Set-Cookie: visits=3; Max-Age=86400; Expires=Sat, 16 Jan 2027 08:00:00 GMT; Path=/; {protections}",
    "Set-Cookie: cart=tea; Path=/shop; {protections}",
    "Set-Cookie: cart.1=; {deleted}",
    "Set-Cookie: cart.2=; {deleted}",
  ]
}
