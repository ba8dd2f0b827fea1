// Stops an accountant's press once, if what it decides on has changed since they last took it in.
import calls { CallError, Seen }
import time { Date }
import ../../src/decisions
import ../../src/history { Description, Release, Remark, Transfer }
import ../../src/others_work { OthersWork }
import ../../src/owners
import ../../src/snapshots { Ledger, Payee, Removal, Review }
import ../../src/state { Amount }
import ../../src/transfers { TransferAmount }

const changed =
  "That wasn't saved, because this has changed since you opened it. Please check it and try again."

// `calls.deciding_on` takes whatever comes with the answer to any save, even a sign-in or an
// upload, for the person's own change. So this holds on to the snapshot that they knew, and sends
// that for the server to compare.
//
// It watches for as long as its view is drawn. So declare it beside the button that opens the form,
// unless the form shows all that it depends on, and only later changes can go unseen.
pub helper old_screen_guard<T: Owned + Copy + Equal>(
  snapshot: T,
  others_work: OthersWork,
  is_form_open: Bool,
) {
  var known = Known { snapshot, others_work }
  var was_told = false

  // Otherwise any change is their own, so they know of it.
  live may_miss_a_change = is_form_open
    or (snapshot != @known.snapshot and has_moved_on(others_work, since: @known.others_work))

  // This is left to catch what the same person has done in another tab.
  live watched = calls.deciding_on(if @may_miss_a_change { @known.snapshot } else { snapshot })
  pub live seen = @watched.seen

  // `send` can't do this itself, since only a task sees what came with the refusal.
  task take_in {
    restart on snapshot, others_work, @may_miss_a_change, @was_told

    if @was_told or not @may_miss_a_change {
      (@known, @was_told) = (Known { snapshot, others_work }, false)
    }
  }

  // An old decision is sent too, for the server to refuse, since Stet only drops the rest of a
  // double click after a call. Once they've been told, they go by what the screen then has.
  pub fn send(decision: Decision) {
    is_old = snapshot != @known.snapshot
    await call_server(decision) catch error {
      if error.code != "changed_elsewhere" { fail error }
      @was_told = true
      fail if is_old { CallError { ..error, message: changed } } else { error }
    }
  }
}

// The owner's file as the accountant last took it in.
data Known<T> { snapshot: T, others_work: OthersWork }

// A later file has a greater id, so `>` finds one even if it took another's place. `!=` would also
// count a removal, which may be the accountant's own.
fn has_moved_on(now: OthersWork, since: OthersWork) -> Bool {
  now.entries_and_voids > since.entries_and_voids
    or now.newest_file_id > since.newest_file_id
    or now.currency != since.currency
}

// What a form gives to `send`, with its guard's `seen`. A closure would be shorter, but after a
// reload in the middle of a save, Stet would then no longer find out whether it went through.
pub type Decision =
  | settle(seen: Seen<Payee>, complaint: Int, amount: Amount, memo: Remark)
  | transfer(seen: Seen<Ledger>, kind: Transfer, day: Date, amount: TransferAmount, memo: Remark)
  | sign_off(seen: Seen<Review>, day: Date, release: Release)
  | void(seen: Seen<Review>, number: Int, reason: Description)
  | remove_owner(seen: Seen<Removal>)

fn call_server(decision: Decision) {
  match decision {
    :settle(seen, complaint, amount, memo) =>
      await Server.decisions.settle(seen, complaint, amount, memo)
    :transfer(seen, kind, day, amount, memo) =>
      await Server.transfers.record(seen, kind, day, amount, memo)
    :sign_off(seen, day, release) => await Server.decisions.sign_off(seen, day, release)
    :void(seen, number, reason) => await Server.decisions.void(seen, number, reason)
    :remove_owner(seen) => await Server.owners.remove(seen)
  }
}
