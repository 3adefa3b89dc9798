import ./rules/level { Level }
import ./rules/puzzle { Puzzle }

test "no two clerks are drawn on top of each other at any tick" (level: Level, number: u8) {
  made = Puzzle(level, number)
  settled = made.answer.map(ride => some(ride))
  for tick in 0..=made.office.last_tick() {
    points = List.filled_by(settled.size, clerk => pose(made.office, settled, clerk, F64(tick)).at)
    for point in points {
      expect points.count(
        other => (other.y - point.y).abs() < 40.0 and (other.x - point.x).abs() < 13.0
      ) == 1
    }
  }
}
