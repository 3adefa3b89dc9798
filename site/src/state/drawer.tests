import test_tabs { css, open_tab }
import ../case_id { CaseId }
import ../player { shown, solve_first_case, store }
import ../rules/choice { Field }
import ../rules/ledger
import ../rules/level { Level }
import ../rules/puzzle { Puzzle }

with test_tabs

test "entries are kept for each case, through Back and a reload" {
  tab = open_tab("/")
  solve_first_case(tab)
  tab.click("Open the next case")
  expect tab.count(css("select.blank")) == 12 and tab.is_disabled("Undo")
  expect open_tab("/").address() == "/?case=junior-2"
  tab.back()
  tab.reload()
  expect tab.is_visible("Case closed")
}

test "saved entries that don't belong to the case are set aside" {
  tab = open_tab("/")
  store(tab, `{"ledgers":{"junior-1":[{"car":9},{},{},{}]}}`)
  expect tab.count(css("select.blank")) == 11
  stray = each(`{"car":10}`, `{"boarded":6}`, `{"destination":{"floor":9}}`, `{"car":1},{}`, `7`)
  store(tab, `{"ledgers":{"junior-1":[` + stray + `,{},{},{}]}}`)
  tab.reload()
  expect tab.count(css("select.blank")) == 12
}

test "if what's stored isn't JSON, the cards start blank, and new entries are saved" {
  tab = open_tab("/")
  tab.type("Rosa's time", "9:02")
  store(tab, "not json")
  tab.reload()
  expect tab.count(css("select.blank")) == 12
  tab.type("Pia's car", "D")
  tab.reload()
  expect shown(tab, "Pia's car") == "D"
}

test "a value that can't be read in one case doesn't blank another" {
  tab = open_tab("/")
  saved = `{"ledgers":{"junior-1":[{"car":9},{},{},{}],"junior-2":[{"car":99},{},{},{}]}}`
  store(tab, saved)
  tab.reload()
  expect shown(tab, "Otto's car") == "J"
}

test "whatever is stored beside a case's entries, they outlast saves and reloads" {
  set_time_limit(120s)
  layout = each(
    `{"last_case":ODD,"ledgers":{MINE}}`,
    `{"ledgers":{MINE},"unknown":ODD}`,
    `{"ledgers":{"director-1":ODD,MINE}}`,
    `{"ledgers":{MINE,"junior-2":[ODD,{},{},{}]}}`,
    `{"ledgers":{"junior-2":[{"boarded":ODD},{},{},{}],MINE}}`,
    `{"ledgers":{MINE,"junior-2":[{"car":ODD},{},{},{}]}}`,
    `{"ledgers":{"junior-2":[{"destination":ODD},{},{},{}],MINE}}`,
  )
  odd = each("null", "99", `"x"`, "[1.5]", `{"floor":true}`)
  saved = layout.replace("ODD", odd).replace("MINE", `"junior-1":[{"car":9},{},{},{}]`)
  tab = open_tab("/?case=junior-2")
  store(tab, saved)
  tab.type("Rosa's car", "D")
  tab.reload()
  expect shown(tab, "Rosa's car") == "D"
  tab.click("Previous case")
  expect shown(tab, "Otto's car") == "J"
}

test "a case can be solved when the browser has no room to save it" {
  tab = open_tab("/")
  tab.set_storage_full(true)
  solve_first_case(tab)
  expect tab.is_visible("Case closed")
  for button in ["Erase all", "Next case", "Previous case", "Undo"] { tab.click(button) }
  expect tab.is_visible("Case closed")
}

test "a damaged strike costs its own case, and no other" {
  set_time_limit(120s)
  tab = open_tab("/")
  saved =
    `{"ledgers":{"junior-1":[{"car":9,"struck":STRUCK},{},{},{}],"junior-2":[{"car":3},{},{},{}]}}`
  store(tab, saved.replace("STRUCK", `[{"time":5},{"car":8},{"to":{"floor":3}}]`))
  expect shown(tab, "Otto's car") == "J"

  // The last is both written and struck.
  damaged = each(
    "7",
    "[null]",
    `[{"hat":1}]`,
    `[{"car":99}]`,
    `[{"time":6}]`,
    `[{"to":{"floor":4}}]`,
    `[{"car":9}]`,
  )
  store(tab, saved.replace("STRUCK", damaged))
  tab.reload()
  expect tab.count(css("select.blank")) == 12 and tab.is_disabled("Erase all")
  tab.type("Rosa's car", "C")
  tab.click("Next case")
  expect shown(tab, "Otto's car") == "D"
}

// Chromium keeps five binary megabytes for a site.
test "there's room to save every case, solved, with every other choice struck" {
  var full = Drawer {}
  for difficulty in Level.all {
    solved = Puzzle(difficulty, 1)
    var cards = ledger.blank(solved.office)
    for clerk, ride in solved.answer {
      for field in Field.all {
        for choice in field.choices(solved.office, clerk) { cards[clerk].toggle_strike(choice) }

        cards[clerk].fill(field, ride)
      }
    }

    for number in 1..=case_id.cases_per_level {
      full.ledgers[CaseId { level: difficulty, number }.slug()] = cards
    }
  }

  expect json.encode(full).size < 5 * 1024 * 1024
}
