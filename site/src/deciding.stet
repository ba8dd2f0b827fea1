// Stops an accountant's press once, if what it decides on has changed since they last took it in.
import calls { CallError, Seen }
import ../../src/others_work { OthersWork }

const changed =
  "That wasn't saved, because this has changed since you opened it. Please check it and try again."

// `calls.deciding_on` takes whatever comes with the answer to any save, even a sign-in or an
// upload, for the person's own change. So this holds on to what they knew, and compares the data.
//
// A form that lists all that it depends on calls this from its dialog, with just `shown`. Any other
// calls it from its button, so that someone else's change from before it was opened counts too.
pub helper deciding_on<T: Owned + Copy + Equal>(
  shown: T,
  is_open: Bool = true,
  others_work: OthersWork? = none,
) {
  var known = shown
  var known_others_work = others_work
  var was_old = false
  var was_told = false
  live is_held = is_open or (shown != @known and has_more(others_work, @known_others_work))

  // This is left to catch what the same person has done in another tab.
  live decision = calls.deciding_on(if @is_held { @known } else { shown })

  task take_in {
    restart on shown, others_work, @is_held, @was_told

    if @was_told or not @is_held {
      (@known, @known_others_work, @was_told) = (shown, others_work, false)
    }
  }

  // What to pass to the mutation. Pass any failure of that through `refused`. An old one is sent
  // too, for the server to refuse, since Stet only drops the rest of a double click after a call.
  pub fn seen() -> Seen<T> {
    @was_old = shown != @known
    @decision.seen
  }

  // Once they've been told of a change, their next press goes by what the screen then has.
  pub fn refused(error: CallError) -> CallError {
    if error.code != "changed_elsewhere" { return error }
    @was_told = true
    if @was_old { CallError { ..error, message: changed } } else { error }
  }
}

fn has_more(now: OthersWork?, before: OthersWork?) -> Bool {
  (some(new), some(known)) = (now, before) else return false
  new.entries_and_voids > known.entries_and_voids
    or new.newest_file_id > known.newest_file_id
    or new.currency != known.currency
}
