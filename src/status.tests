import ./history { complaint, note, release, settlement_of, visit, voided }

test "an owner needs a signature until there's a release" {
  expect status_of([]) == :needs_signature
  expect status_of([visit(1)]) == :needs_signature
  expect status_of([visit(1), release(2), note(3)]) == :finished
}

test "every complaint needs a settlement of its own" {
  expect status_of([complaint(1), complaint(2), settlement_of(each(0, 1))]) == :needs_settlement
  expect status_of([complaint(1), complaint(2), settlement_of(1), settlement_of(0)])
    == :needs_signature
  expect status_of([complaint(1), release(2)]) == :needs_settlement
}

test "a crew that returns reopens the owner until they sign again" {
  expect status_of([visit(1), release(2), visit(3)]) == :needs_signature
  twice = [visit(1), release(2), visit(3), release(4)]
  expect status_of(twice) == :finished and is_in_force(twice, 3) and not is_in_force(twice, 1)
}

test "within one day, what was recorded last is the later" {
  expect status_of([visit(2), release(2)]) == :finished
  expect status_of([release(2), visit(2)]) == :needs_signature
}

test "a release doesn't cover an earlier visit or complaint that's entered late" {
  expect status_of([release(5), visit(4)]) == :needs_signature
  expect status_of([release(5), visit(6), visit(4)]) == :needs_signature
  expect status_of([release(5), complaint(4)]) == :needs_settlement
  expect status_of([release(5), complaint(4), settlement_of(1)]) == :needs_signature
}

test "an amount that's corrected after the sign-off overtakes the release" {
  expect status_of([complaint(1), voided(settlement_of(0)), release(2)]) == :needs_settlement
  expect status_of([complaint(1), voided(settlement_of(0)), release(2), settlement_of(0)])
    == :needs_signature
}

test "a voided entry counts for nothing" {
  expect status_of([visit(1), voided(release(2))]) == :needs_signature
  expect status_of([release(2), voided(visit(3)), voided(complaint(4))]) == :finished
}
