test "an uncharted cave's code reads back" (grade: Grade, seed: u32) {
  id = DiveId.uncharted(grade, seed)
  expect DiveId.read(id.code()) == id
}

test "a listed dive's code is its number" {
  expect DiveId.read("1")?.title() == "Daylight Zone"
  expect DiveId.read("12")?.series() == "Dive 12 of 12"
}

test "a code that names no dive is refused" {
  expect DiveId.read(
    each("", "0", "13", "-1", "sump", "sump-", "sump--4", "pit-4", "sump-4294967296")
  ) is none
}

test "there's always a next dive" {
  expect DiveId.listed(11).next(5) == :listed(12)
  expect DiveId.listed(12).next(5) == :uncharted(:labyrinth, 5)
  expect DiveId.uncharted(:cavern, 1).next(5) == :uncharted(:cavern, 5)
}
