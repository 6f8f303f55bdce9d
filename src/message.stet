// Reads what the program needs to know from one message.
import extra/mbox
import extra/mime
import ./retention { Mail }

// The sender and the subject are only for reports, and may hold any characters.
pub data Summary { mail: Mail, sender: Text, subject: Text }

fn is_flagged(message: mbox.Message) -> Bool {
  var stripped = copy message
  stripped.take_flags().standard.has(:flagged)
}

pub fn summarize(message: mbox.Message) -> Summary {
  Summary {
    mail: Mail { received_at: message.received_at, is_protected: is_flagged(message) },
    sender: message.sender,
    subject: mime.Headers.parse(message.bytes).get_text("subject") else "",
  }
}
