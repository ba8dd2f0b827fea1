import server/access_test { Customer }
import server/scenarios { anonymous }
import server/two_worlds
import ./attachments { attach }
import ./decisions
import ./entries { complain }
import ./main { play }
import ./owners { add_owner }
import ./people { accountant, invited, manager }

// This finds each export by itself, and fails if a visitor or someone who has left can use it, or
// if a location manager can use what's only for accountants. The crew shares the owners' files.
test "each route lets in just those whom it should" with scenarios {
  set_time_limit(5m)
  access_test.run(play, set_up_users, [:shared("/_calls/reset/*"), :shared(for_the_whole_crew)])
}

const for_the_whole_crew = """
  /_calls/entries/* /_calls/overview/* /_calls/owner_file/* /_calls/owners/* /_calls/releases/*
  /_calls/complaints/* /_calls/attachments/* /files/* /owners.csv /complaints.csv
  """

// This plays a scene twice, changing only a secret, and fails if any route then sends an outsider
// something different.
test "only accountants can tell what someone's email address is" with scenarios {
  set_time_limit(5m)
  two_worlds.run(play, worlds => {
    (ana, leo) = (accountant(), manager("leo"))
    _ = worlds.secretly_either(
      owner: ana,
      outsiders: [leo, anonymous()],
      () => ana.post_call(Server.people.invite("Mia", "mia@example.com", :manager)),
      () => ana.post_call(Server.people.invite("Mia", "amy@example.com", :manager)),
    )
  })
}

test "only accountants can tell what an owner was paid" with scenarios {
  set_time_limit(5m)
  two_worlds.run(play, worlds => {
    (ana, leo) = (accountant(), manager("leo"))
    id = add_owner(leo, "Ada Finch")
    complain(leo, id, 2)
    _ = worlds.secretly_either(
      owner: ana,
      outsiders: [leo, anonymous()],
      () => ana.post_call(Server.decisions.settle(id, 1, 0.00, "Repaired")),
      () => ana.post_call(Server.decisions.settle(id, 1, 900.00, "Check 41")),
    )

    expect leo.send(Server.decisions.settle(id, 1, 900.00, "Check 41")) fails e
      and e.kind is :forbidden
  })
}

// This is called for each of two location managers, on one server.
fn set_up_users(name: Str) -> Customer {
  (user, signed_out, ana) = (manager(name), manager("old-{name}"), accountant())
  expect signed_out.post("/_calls/sign_out", "").status() == 204
  (leaver, leaver_id) = invited("left-{name}", :accountant)
  id = add_owner(user, name)
  complain(user, id, 2)
  _ = attach(user, id, 1)
  ana.send(Server.decisions.settle(id, 1, 50.00))
  Customer {
    people: [user],
    staff: [copy ana],
    staff_only: [
      "/_calls/decisions/*", "/_calls/owners/remove", "/_calls/people/*",
      "/_calls/production/update", "/_calls/production/time_zones",
    ],
    refused: [(signed_out, "/_calls/account/me")],
    leavers: [(leaver, ana.new_call(Server.people.set_disabled(leaver_id, true)))],
  }
}
