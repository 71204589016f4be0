import system { FakeStdout }

test "the demo imports the good branch, and explains the other two" {
  var stdout = FakeStdout.new()
  code = with Console = edit stdout { main() }
  expect code == 0

  printed = stdout.out.utf8_lossy()
  expect printed.lines().filter(line => not line.starts_with("asking")) == [
    "dropped legacy: it needs v0, and no source supplied v0",
    "imported base",
    "imported feature",
    "imported fix",
    "imported main",
    "dropped nightly: it needs backdoor, and backdoor was refused (no signature)",
  ]
}
