// The league's standings as records that own text.

import /demo/league { Standing }

pub data Named { name: Text, points: Int }

pub fn named(standing: Standing) -> Named {
  Named { name: "player number {standing.player}", points: standing.points }
}

pub fn has_more_points(a: Named, b: Named) -> Bool { a.points > b.points }
