// Decides when a message is in doubt, by what it holds or by the message after it.
import extra/mbox
import ./boundaries

// Why the schedule can't judge a message. It's kept, and the user is told.
pub table Doubt    | text: Str {
  undated          | "no receipt time"
  may_hide_another | "may hold a second message"
  may_be_fragment  | "may be part of the message before it"
  may_go_on        | "may go on in the next message"
}

// Returns the doubt that a message raises by itself. `is_fragment` says that it may have been cut
// off the one before.
pub fn about(message: mbox.Message, received_at: Moment?, is_fragment: Bool) -> Doubt? {
  claim if is_fragment { result == :may_be_fragment }

  // Anything with no time is reported, apart from a folder's own data.
  claim if received_at is none { result is not none or message.is_folder_data() }

  // No second message is missed that the reader has joined to this one.
  claim if boundaries.has_inner_header(message.bytes) { result is not none }

  if is_fragment { return :may_be_fragment }
  if received_at is none and not message.is_folder_data() { return :undated }
  if boundaries.may_hide_another(message.bytes) { :may_hide_another } else { none }
}

// Returns the doubt that the next message casts on this one. A fragment is kept, so what it may
// have been cut off has to be kept too. There's nothing to report if that's already protected.
pub fn cast_by_next(next: Doubt?, is_protected: Bool) -> Doubt? {
  if next == :may_be_fragment and not is_protected { :may_go_on } else { none }
}
