// Names a case, as in "senior-12", for addresses and for saved work.
import ./rules/level { Level }

// There are few enough cases that every one can be tried ahead of time.
pub const cases_per_level = 500

pub type CaseNumber = Int where 1 <= it <= cases_per_level

pub data CaseId { level: Level = :junior, number: CaseNumber = 1 }

pub fn CaseId.slug(self) -> Text { "{@level.name}-{@number}" }

pub fn CaseId.parse(slug: Str) -> CaseId? {
  (name, some(digits)) = slug.cut('-') else return none
  CaseId { level: try Level.from_name(name), number: try CaseNumber.of(try digits.to_int()) }
}

// The cases of a level come round again, like the cars.
pub fn CaseId.plus(self, count: Int) -> CaseId {
  CaseId { ..self, number: (@number - 1 + count).floor_mod(cases_per_level) + 1 }
}
