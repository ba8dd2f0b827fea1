import ./history { complaint, note, release, settlement_of, visit, voided }

fn objection(entries: [Entry], added: Entry) -> Objection? {
  to_adding(entries, added.event, added.day)
}

test "visits, complaints and notes are always accepted" {
  expect objection([visit(1), release(5)], each(visit(2), complaint(2), note(2))) is none
}

test "only an open complaint can be settled" {
  expect objection([complaint(1)], settlement_of(0)) is none
  expect objection([complaint(1), voided(settlement_of(0))], settlement_of(0)) is none
  expect objection([complaint(1), settlement_of(0)], settlement_of(0)) == :already_settled
  expect objection([visit(1), voided(complaint(1))], settlement_of(each(-1, 0, 1, 2)))
    == :no_such_complaint
}

test "a sign-off waits for every settlement, and is made once" {
  expect objection([visit(1), complaint(1), complaint(2), settlement_of(2)], release(3))
    == :complaint_open
  expect objection([visit(1), complaint(1), settlement_of(1)], release(3)) is none
  expect objection([visit(1), release(2)], release(3)) == :already_finished
}

test "a sign-off needs a visit that stands" {
  expect objection([], release(3)) == :never_visited
  expect objection([voided(visit(1)), complaint(2), settlement_of(1)], release(3)) == :never_visited
}

test "a release can't be dated before the latest visit or complaint, in whatever order they came" {
  expect objection([visit(9), visit(1)], release(8)) == :signed_too_early
  expect objection([visit(1), complaint(9), settlement_of(1)], release(8)) == :signed_too_early
  expect objection([visit(9), voided(visit(10)), note(11)], release(9)) is none
}
