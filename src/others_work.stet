// How far other people have got with an owner's file, by which a page tells their changes from its
// user's own. It's never shown or sent back, and only site/src/old_screens.stet reads it.
import ./state { Attachment, Owner }

pub data OthersWork {
  entries_and_voids: Int,
  newest_file_id: Text,  // or "" if they have none on file
  currency: Text,        // whoever set it, since that's done on another screen
}

pub fn OthersWork.new(
  user_id: Str,
  owner: Owner,
  files: Map<Text, Attachment>,
  currency: Str,
) -> OthersWork {
  recorded = owner.entries.count(it => it.stamp.by != user_id)
  voided = owner.entries.count(it => it.voiding is some(voiding) and voiding.stamp.by != user_id)

  // A file's id is from `tx.new_id`, which sorts after every earlier one.
  newest_file_id = files.filter((_, saved) => saved.added_by != user_id).keys().max() else ""
  OthersWork { entries_and_voids: recorded + voided, newest_file_id, currency }
}
