import system { FakeLog, FakeStdout }

test "the demo names each mistake, and passes only the mended dither" {
  var stdout = FakeStdout.new()
  code = with Console = edit stdout, Log = FakeLog.new() { main() }
  expect code == 0

  parts = stdout.out.utf8_lossy().split_text("== ").map(part => Text(part))[1..].list()
  causes = [
    "Narrow border",
    "Wrong edges",
    "Missing corners",
    "Global dependence",
    "Position dependence",
  ]
  expect parts.size == 6
  for at, part in parts {
    expect part.contains("PASSED") == (at == 5)
    expect causes.filter(cause => part.contains(cause))
      == causes[at..].first_items(1).map(cause => cause)
  }
}
