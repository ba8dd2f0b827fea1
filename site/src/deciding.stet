// Stops an accountant's press once, if what it decides on has changed since they last took it in.
import calls { CallError, Seen }
import ../../src/review { ByOthers }

const changed =
  "That wasn't saved, because this has changed since you opened it. Please check it and try again."

// `calls.deciding_on` takes whatever comes with the answer to any save, even a sign-in or an
// upload, for the person's own change. So this holds on to what they knew, and compares the data.
//
// A form that lists all that it depends on calls this from its dialog, with just `shown`. Any other
// calls it from its button, so that someone else's change from before it was opened counts too.
pub helper deciding_on<T: Owned + Copy + Equal>(
  shown: T,
  is_open: Bool = true,
  by_others: ByOthers? = none,
) {
  var known = shown
  var known_by_others = by_others
  var was_old = false
  var was_told = false
  live is_held = is_open or (shown != @known and has_more(by_others, @known_by_others))

  // This is left to catch what the same person has done in another tab.
  live decision = calls.deciding_on(if @is_held { @known } else { shown })

  task take_in {
    restart on shown, by_others, @is_held, @was_told

    if @was_told or not @is_held {
      (@known, @known_by_others, @was_told) = (shown, by_others, false)
    }
  }

  // What to pass to the mutation. Pass any failure of that through `refused`. An old one is sent
  // too, for the server to refuse, since Stet only drops the rest of a double click after a call.
  pub fn seen() -> Seen<T> {
    @was_old = shown != @known
    @decision.seen
  }

  // Once they've been told of a change, their next press goes by what the screen then has.
  pub fn refused(error: CallError) -> CallError {
    if error.code != "changed_elsewhere" { return error }
    @was_told = true
    if @was_old { CallError { ..error, message: changed } } else { error }
  }
}

fn has_more(now: ByOthers?, before: ByOthers?) -> Bool {
  (some(new), some(known)) = (now, before) else return false
  new.changes > known.changes
    or new.newest_file > known.newest_file
    or new.currency != known.currency
}
