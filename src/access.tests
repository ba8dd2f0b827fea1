import calls { Seen }
import server/access_test { Customer }
import server/scenarios { Reply, TestClient, anonymous }
import server/two_worlds
import ./attachments
import ./history { Transfer }
import ./main { play }
import ./owner_file
import ./owners
import ./people
import ./scenes {
  accountant, add_owner, attach, attaching, complain, december, file_of, invited, manager, settling,
  sign, signing_off, transferring, voiding,
}
import ./snapshots { Removal }
import ./transfers { TransferAmount }

// This finds each export by itself, and fails if a visitor or someone who has left can use it, or
// if a location manager can use what's only for accountants. The crew shares the owners' files.
test "each route lets in just those whom it should" with scenarios {
  set_time_limit(5m)
  access_test.run(play, set_up_users, [:shared("/_calls/reset/*"), :shared(for_the_whole_crew)])
}

const for_the_whole_crew = """
  /_calls/entries/* /_calls/overview/* /_calls/owner_file/* /_calls/owners/* /_calls/releases/*
  /_calls/complaints/* /_calls/attachments/* /files/* /owners.csv /complaints.csv
  """

// The test above can't try this, since no record belongs to any one person.
test "someone who has left can't reach what they recorded" with scenarios {
  play(() => {
    (leaver, leaver_id) = invited("leo", each(:manager, :accountant))
    id = add_owner(leaver, "Ada Finch")
    photo = attach(leaver, id, 0)
    paths: List<Text> = ["/files/{id}/{photo}", "/owners.csv", "/complaints.csv"]
    for path in paths { expect leaver.get(path).status() == 200 }

    accountant().send(Server.people.set_disabled(leaver_id, true))
    for path in paths { expect leaver.get(path).status() == 401 }
    expect file_of(leaver, id) fails e and e.kind is :signed_out
    expect leaver.send(Server.attachments.remove(id, photo)) fails e and e.kind is :signed_out
  })
}

// This plays a scene twice, changing only a secret, and fails if any route then sends an outsider
// something different.
test "only accountants can tell what someone's email address is" with scenarios {
  set_time_limit(5m)
  two_worlds.run(play, worlds => {
    (ana, leo) = (accountant(), manager("leo"))
    _ = worlds.secretly_either(
      owner: ana,
      outsiders: [leo, anonymous()],
      () => ana.post_call(Server.people.invite("Mia", "mia@example.com", :manager)),
      () => ana.post_call(Server.people.invite("Mia", "amy@example.com", :manager)),
    )

    try_writing(leo, add_owner(leo, "Ada Finch"))
  })
}

test "only accountants can tell what a complaint was settled for" with scenarios {
  set_time_limit(5m)
  two_worlds.run(play, worlds => {
    (ana, leo) = (accountant(), manager("leo"))
    id = add_owner(leo, "Ada Finch")
    complain(leo, id, december(2))
    _ = worlds.secretly_either(
      owner: ana,
      outsiders: [leo, anonymous()],
      () => ana.post_call(settling(ana, id, 1, 0.00, "Repaired")),
      () => ana.post_call(settling(ana, id, 1, 900.00, "Check 41")),
    )

    expect leo.send(settling(leo, id, 1, 900.00, "Check 41")) fails e and e.kind is :forbidden
    try_writing(leo, id)
  })
}

test "only accountants can tell the amount of a settlement that was voided" with scenarios {
  set_time_limit(5m)
  two_worlds.run(play, worlds => {
    (ana, leo) = (accountant(), manager("leo"))
    id = add_owner(leo, "Ada Finch")
    complain(leo, id, december(2))
    _ = worlds.secretly_either(
      owner: ana,
      outsiders: [leo, anonymous()],
      () => ana.post_call(settling(ana, id, 1, 0.00, "Repaired")),
      () => ana.post_call(settling(ana, id, 1, 900.00, "Check 41")),
    )

    // In one world the new amount is the same as the old, and in the other it isn't.
    ana.send(voiding(ana, id, 2, "Mistyped"))
    for path in ["/complaints.csv", "/owners.csv"] { _ = leo.get(path) }
    _ = file_of(leo, id)
    ana.send(settling(ana, id, 1, 900.00, "Check 41"))
    try_writing(leo, id)
  })
}

test "only accountants can tell a transfer's amount, memo or scan, or the balance" with scenarios {
  set_time_limit(5m)
  two_worlds.run(play, worlds => {
    (ana, leo) = (accountant(), manager("leo"))
    id = add_owner(leo, "Ada Finch")
    _ = attach(ana, id, 0)  // See `add_owner_with_papers`.
    complain(leo, id, december(2))
    ana.send(settling(ana, id, 1, 450.00))

    // This leaves 1,550 to recover in one world, and the account square in the other.
    file = worlds.secretly_either(
      owner: ana,
      outsiders: [leo, anonymous()],
      () => make_transfers(ana, id, [445.00, 2000.00, 445.00], "Check 1041", has_scans: true),
      () => make_transfers(ana, id, [450.00, 5.00, 5.00], "", has_scans: false),
    )

    _ = file_of(leo, id)
    ana.send(voiding(ana, id, 4, "Wrong owner"))
    for line in [2, 3, 4] {
      scan = file.text_at("lines.{line}.files.0.id")
      expect leo.get("/files/{id}/{scan}").status() == 404
    }

    expect leo.send(attaching(id, 3)) fails e and e.kind is :forbidden
    try_writing(leo, id)
  })
}

// Records a payment, a deposit and a refund as entries 3 to 5, and returns the owner's file.
fn make_transfers(
  ana: TestClient,
  id: Str,
  amounts: [TransferAmount],
  memo: Str,
  has_scans: Bool,
) -> Reply {
  kinds: [Transfer] = [:payment, :deposit, :refund]
  for i, kind in kinds {
    ana.send(transferring(ana, id, kind, amounts[i], day: december(3), memo: memo))
    if has_scans { ana.send(attaching(id, 3 + i)) }
  }

  ana.post_call(Server.owner_file.get(id))
}

test "only accountants can tell what a release's remarks say, standing or voided" with scenarios {
  set_time_limit(5m)
  two_worlds.run(play, worlds => {
    (ana, leo) = (accountant(), manager("leo"))
    id = add_owner(leo, "Ada Finch")
    _ = worlds.secretly_either(
      owner: ana,
      outsiders: [leo, anonymous()],
      () => sign_twice(ana, id, ""),
      () => sign_twice(ana, id, "Paid 450 by check"),
    )

    try_writing(leo, id)
  })
}

// Records a release, voids it, and records it again.
fn sign_twice(ana: TestClient, id: Str, remark: Str) -> Reply {
  sign(ana, id, december(2), remark)
  ana.send(voiding(ana, id, 1, "Wrong day"))
  sign(ana, id, december(3), remark)
  ana.post_call(Server.owner_file.get(id))
}

test "only accountants can tell whether a settlement or a release has files" with scenarios {
  set_time_limit(5m)
  two_worlds.run(play, worlds => {
    (ana, leo) = (accountant(), manager("leo"))
    id = add_owner_with_papers(ana)
    scans = worlds.secretly(
      owner: ana,
      outsiders: [leo, anonymous()],
      () => scan_papers(ana, id, "%PDF-1.7\n900.00", "check.pdf"),
    )

    void_first_papers(ana, id)
    try_opening(leo, id, scans)
    try_writing(leo, id)
  })
}

test "only accountants can tell what those files are called, or what's in them" with scenarios {
  set_time_limit(5m)
  two_worlds.run(play, worlds => {
    (ana, leo) = (accountant(), manager("leo"))
    id = add_owner_with_papers(ana)
    scans = worlds.secretly_either(
      owner: ana,
      outsiders: [leo, anonymous()],
      () => scan_papers(ana, id, "%PDF-1.7\n900.00", "check.pdf"),
      () => scan_papers(ana, id, "GIF89a, of a floor that was repaired", "floor.gif"),
    )

    void_first_papers(ana, id)
    try_opening(leo, id, scans)
    try_writing(leo, id)
  })
}

// Entries 2 and 5 are settlements, and 3 and 6 are releases.
fn add_owner_with_papers(ana: TestClient) -> Text {
  id = add_owner(ana, "Ada Finch")

  // A server's very first upload takes a few milliseconds longer, and a file's id shows when it was
  // saved. These tests aren't about timing, so that upload is made in both worlds.
  _ = attach(ana, id, 0)
  for (complaint, day) in [(1, 2), (4, 9)] {
    complain(ana, id, december(day))
    ana.send(settling(ana, id, complaint, 900.00))
    sign(ana, id, december(day))
  }

  id
}

// Returns the owner's file, which has the scans' ids.
fn scan_papers(ana: TestClient, id: Str, contents: Str, name: Str) -> Reply {
  for number in [2, 3, 5, 6] { ana.send(attaching(id, number, contents, name)) }
  ana.post_call(Server.owner_file.get(id))
}

fn void_first_papers(ana: TestClient, id: Str) {
  for number in [2, 3] { ana.send(voiding(ana, id, number, "Wrong owner")) }
}

fn try_opening(leo: TestClient, id: Str, file: Reply) {
  // Lines are in the order of their days, so these are the releases and then the settlements.
  for line in [2, 4, 5, 6] {
    scan = file.text_at("lines.{line}.files.0.id")
    expect leo.get("/files/{id}/{scan}").status() == 404
    expect anonymous().get("/files/{id}/{scan}").status() == 401
    expect leo.send(Server.attachments.remove(id, scan)) fails e and e.kind is :not_found
  }
}

// These are the calls that two_worlds can't make up. Each has a guess at the secret.
fn try_writing(leo: TestClient, id: Str) {
  photo = attach(leo, id, 0)
  file = file_of(leo, id)
  removal = Removal {
    review: file.review,
    details: file.details,
    entry_count: file.lines.size,
    file_ids: [photo],
  }

  guesses = [
    settling(leo, id, 1, 900.00, "Check 41"),
    transferring(leo, id, :payment, 900.00),
    transferring(leo, id, :refund, 900.00),
    signing_off(leo, id, december(20)),
    voiding(leo, id, 2, "Mistyped"),
    Server.owners.remove(Seen.of(removal)),
  ]
  for outsider in [copy leo, anonymous()] {
    for guess in guesses { _ = outsider.post_call(guess) }
    _ = outsider.get("/files/{id}/{photo}")
    for number in [1, 2, 5, 6] {
      _ = outsider.post_call(attaching(id, number, "%PDF-1.7\n900.00", "check.pdf"))
    }
  }
}

// This is called for each of two location managers, on one server.
fn set_up_users(name: Str) -> Customer {
  (user, signed_out, ana) = (manager(name), manager("old-{name}"), accountant())
  expect signed_out.post("/_calls/sign_out", "").status() == 204
  (leaver, leaver_id) = invited("left-{name}", :accountant)
  (gone, gone_id) = invited("gone-{name}", :accountant)
  ana.send(Server.people.set_disabled(gone_id, true))
  id = add_owner(user, name)
  complain(user, id, december(2))
  _ = attach(user, id, 1)
  ana.send(settling(ana, id, 1, 50.00))
  Customer {
    people: [user],
    staff: [copy ana],
    staff_only: [
      "/accounts.csv", "/_calls/owner_balances/*", "/_calls/decisions/*", "/_calls/owners/remove",
      "/_calls/people/*", "/_calls/statement/*", "/_calls/transfers/*", "/_calls/production/update",
      "/_calls/production/time_zones",
    ],
    // `leavers` may use what's shared, so those routes need someone who has already left.
    refused: [(signed_out, "/_calls/account/me"), (gone, for_the_whole_crew)],
    leavers: [(leaver, ana.new_call(Server.people.set_disabled(leaver_id, true)))],
  }
}
