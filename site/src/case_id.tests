test "a case's name reads back" (id: CaseId) { expect CaseId.parse(id.slug()) == id }

expect CaseId.parse(each("", "junior", "junior-0", "junior-501", "boss-1", "chief-x")) is none
expect CaseId {}.plus(-1).number == 500 and CaseId { number: 500 }.plus(1).number == 1
