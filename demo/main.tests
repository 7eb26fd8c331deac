import system { FakeLog, FakeStdout }

test "the demo shows two conflicts, and then the merged profile" {
  var stdout = FakeStdout.new()
  code = with Console = edit stdout, Log = FakeLog.new() { main() }
  expect code == 0
  expect stdout.out.utf8_lossy().lines() == [
    `address: was {"street":"1 Elm St","city":"Leeds"}, ours is {"street":"1a Elm St","city":"Leeds"}, theirs is {"street":"1 Elm St","city":"York"}`,
    `phones[id=2]: was {"id":2,"number":"0222"}, ours is absent, theirs is {"id":2,"number":"0299"}`,
    `merged: {"name":"Ada Lovelace","points":85,"tags":["vip","newsletter"],"address":{"street":"1 Elm St","city":"York"},"phones":[{"id":1,"number":"0111"},{"id":3,"number":"0333"}]}`,
  ]
}
