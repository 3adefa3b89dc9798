// How large and how hard a case is.
import ./shaft { FloorCount, Shaft, Tick }

// `dreamers` is how many clerks miss their floor, and `max_cited` is how many memories the player
// may have to combine for one deduction.
pub table Level | title: Str | floors: FloorCount | clerks: Size | dreamers: Size
    | last_boarding: Tick | max_cited: Int {
  junior | "Junior" | 4 | 4 | 1 | 5 | 2
  senior | "Senior" | 5 | 6 | 2 | 7 | 2
  chief  | "Chief"  | 6 | 8 | 3 | 9 | 3
}

// A ride takes less than a lap, so no level has one that's refused for outlasting the hour.
claim every level: Level {
  level.last_boarding + Shaft { floors: level.floors }.car_count() < 60
}
