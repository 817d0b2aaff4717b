import system { FakeEnv, FakeLog, FakeStdout }

fn run(arguments: [Text]) -> (u8, Text) {
  var stdout = FakeStdout.new()
  env = FakeEnv { arguments }
  code = with Console = edit stdout, Log = FakeLog.new(), Env = env { main() }
  (code, stdout.out.utf8_lossy())
}

test "the demo has a row for each kind of round" {
  (code, output) = run([each("0", "1", "2000")])
  expect code == 0
  expect Round.all.all(round => output.contains(round.title))
}

test "the demo refuses anything but a number of players" {
  expect run([each("-1", "many")]) == (2, "")
  expect run(["1", "2"]) == (2, "")
}

test "a table that has barely changed costs little more than one pass" {
  table = league.table_after(each(Round.quiet, :upset), 50_000)
  expect not table.is_sorted_by(standing => -standing.points)
  expect measure(:powersort, table).comparisons <= table.size * 11 / 10
}

test "players who scored are inserted as the pass goes, with no merges to pay for" {
  table = league.table_after(:quiet, 50_000)
  expect measure(:powersort, table).comparisons <= table.size * 102 / 100
}

test "a shuffled table costs within 3% of an ordinary merge sort's comparisons" {
  table = league.table_after(:shuffled, each(1000, 1500, 4096, 4097, 9000, 20_000))
  expect measure(:powersort, table).comparisons * 100 <= measure(:ordinary, table).comparisons * 103
}
