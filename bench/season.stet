// Times a season of one league, in milliseconds. Only the sorts are timed.
//
// Pass `plain` for records of three numbers, or `named` for ones that also hold text, and then
// `parallel` to sort on several cores.

import powersort
import random { Rng }

const players = 4_000_000
const rounds = 30
const newcomers = 1000

// One in this many players gains points in a round, by turns.
const odds = [100_000, 1000, 100, 20]
const countries = ["Brazil", "Ghana", "India", "Japan", "New Zealand", "Norway", "Peru", "Spain"]

data Standing { player: Int, points: Int, tie_break: Int }
data Named { standing: Standing, name: Text, country: Text }

fn is_ahead(a: Standing, b: Standing) -> Bool {
  a.points > b.points or (a.points == b.points and a.tie_break > b.tie_break)
}

fn named(standing: Standing) -> Named {
  country = countries[standing.player % countries.size]
  Named { standing, name: "player number {standing.player}", country }
}

// What the season needs of either kind of record.
trait Entry {
  standing_of(self) -> Standing
  gain(edit self, points: Int)
}

Standing is Entry {
  fn standing_of(self) -> Standing { self }
  fn gain(edit self, points: Int) { @points += points }
}

Named is Entry {
  fn standing_of(self) -> Standing { @standing }
  fn gain(edit self, points: Int) { @standing.points += points }
}

fn timed(work: fn()) -> Duration {
  start = Clock.monotonic()
  work()
  Clock.monotonic() - start
}

fn print_time(title: Str, time: Duration) {
  Console.print(title.pad_end(28) + (time.float_seconds() * 1000.0).to_fixed(1).pad_start(8))
}

fn season<T: Entry + Owned>(enter: fn(Standing) -> T, sort: fn(edit [T])) {
  var rng = random.new(2027)
  var table = List.filled_by(players, player => {
    points = rng.between(0, 2500) + rng.between(0, 2500)
    enter(Standing { player, points, tie_break: rng.below(60) })
  })

  var total = timed(() => sort(edit table)), times = odds.map(_ => List<Duration>())
  print_time("The shuffled table", total)
  for round in 0..rounds {
    play(edit table, odds[round % odds.size], edit rng, enter)
    time = timed(() => sort(edit table))
    times[round % odds.size].push(time)
    total += time
  }

  for turn, one_in in odds {
    print_time("A round of 1 in {one_in.with_commas()}", times[turn].sorted()[times[turn].size / 2])
  }

  print_time("The season", total)
  Console.print("The order's checksum is {checksum(table).hex(16)}")
}

fn play<T: Entry + Owned>(
  edit table: List<T>,
  one_in: Int,
  edit rng: Rng,
  enter: fn(Standing) -> T,
) {
  for _ in 0..table.size / one_in { table[rng.below(table.size)].gain(rng.between(1, 100)) }
  for _ in 0..newcomers {
    (points, tie_break) = (rng.between(0, 100), rng.below(60))
    table.push(enter(Standing { player: table.size, points, tie_break }))
  }
}

// Every stable sort gives the same one.
fn checksum<T: Entry>(table: [T]) -> u64 {
  var sum: u64 = 0
  for entry in table { sum = sum *% 1_000_003 +% u64(entry.standing_of().player) }
  sum
}

fn main() -> u8 {
  match Env.args() {
    ["plain"] => season(itself, (edit table) => powersort.sort_plain(edit table, is_ahead))
    ["named"] => season(named, (edit table) => {
      powersort.sort(edit table, (a, b) => is_ahead(a.standing, b.standing))
    })
    ["plain", "parallel"] =>
      season(itself, (edit table) => { powersort.sort_plain_parallel(edit table, is_ahead) })
    ["named", "parallel"] => season(named, (edit table) => {
      powersort.sort_parallel(edit table, (a, b) => is_ahead(a.standing, b.standing))
    })
    else => {
      Log.line("usage: season plain|named [parallel]")
      return 2
    }
  }

  0
}
