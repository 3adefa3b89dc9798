// Which case is open. The address says so, and otherwise it's the one that was opened last.
import router
import ../case_id { CaseId }
import ./drawer

pub live id = CaseId.parse(router.query("case") else drawer.last_case) else CaseId {}

pub fn open(other: CaseId) {
  if other != @id { router.push("?case={other.slug()}") }
}

// Putting the case in the address also keeps it open here when another tab moves on.
task follow_case {
  restart on @id

  slug = @id.slug()
  drawer.save_last_case(slug)
  if router.query("case") != slug { router.replace("?case={slug}") }
}
