import system { FakeLog, FakeStdout }

test "the demo collects quotes and cut lists alone, until a plug-in ties them to the walls" {
  var stdout = FakeStdout.new()
  code = with Console = edit stdout, Log = FakeLog.new() { main() }
  text = stdout.out.utf8_lossy()

  expect code == 0
  expect text.starts_with("Partitions: [Quote] [CutList] [Wall, House] [Part]\n")
  expect text.contains("left alone.\n  Quote, CutList: traced 2, freed 15420\n")
  expect text.ends_with("Partitions: [Wall, House, CutList, Quote, SpecialOrder] [Part]\n")
}
