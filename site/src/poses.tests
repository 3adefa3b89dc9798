import ./rules/ledger { Entry }
import ./rules/level { Level }
import ./rules/puzzle { Puzzle }

test "no two clerks are drawn on top of each other at any tick" (level: Level, number: u8) {
  made = Puzzle(level, number)
  rides = Rides(made.office, made.answer.map(Entry.describing))
  for tick in 0..=made.office.last_tick() {
    points =
      List.filled_by(level.clerks, clerk => of_clerk(made.office, rides, clerk, F64(tick))[0].at)
    for point in points {
      expect points.count(
        other => (other.y - point.y).abs() < 40.0 and (other.x - point.x).abs() < 13.0
      ) == 1
    }
  }
}
