#!/bin/sh
# Checks a separate program that says `must terminate` and `must only panic explicitly`, and makes
# each of the five calls. It's left in the folder that's given, if any, for slow/release.sh.
set -eu

package=$PWD
temporary=$(mktemp -d)
trap 'rm -rf "$temporary"' EXIT
cd "${1:-$temporary}"

stet new . tool empty > /dev/null
cat > src/main.stet <<'END'
must terminate
must only panic explicitly

import quiz/powersort

data Standing { name: Text, points: Int }

fn is_ahead(a: Standing, b: Standing) -> Bool { a.points > b.points }

fn standings() -> List<Standing> {
  [
    Standing { name: "Ada", points: 90 },
    Standing { name: "Bo", points: 75 },
    Standing { name: "Cy", points: 95 },
  ]
}

fn points_of(table: [Standing]) -> List<Int> { table.map(standing => standing.points) }

fn main() {
  var sorted = standings(), shared = standings(), refreshed = standings()
  powersort.sort(edit sorted, is_ahead)
  powersort.sort_parallel(edit shared, is_ahead)
  _ = powersort.refresh(edit refreshed, is_ahead, changed: [2], left: [])

  var plain = points_of(standings()), plain_shared = points_of(standings())
  powersort.sort_plain(edit plain, (a, b) => a > b)
  powersort.sort_plain_parallel(edit plain_shared, (a, b) => a > b)

  for table in [sorted, shared, refreshed] { Console.print("{points_of(table)}") }
  for points in [plain, plain_shared] { Console.print("{points}") }

  var scores: List<Text> = ["90", "75", "95"]
  powersort.sort(edit scores, (a, b) => a > b)
  _ = powersort.refresh(edit scores, (a, b) => a > b, changed: [2], left: [])
  Console.print("[{scores.join(", ")}]")
}
END

# A release first tries to see for itself that each loop ends. One that it leaves to the claims is
# proved again for each program's own types and comparisons, which is slow and can fail. So none may
# be left, whether in the package as a whole or as this program uses it.
stet add "$package" quiz/powersort > found
stet check -v >> found
if grep -E 'terminate|this ends' found; then exit 1; fi
