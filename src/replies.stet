// The text of each reply, with its line endings.
import ./rejection { Rejection }
import ./state { Receipt }

pub fn rejection(reason: Rejection) -> Text { "ERR {reason.name}\n" }

pub fn receipt(answer: Receipt) -> Text {
  match answer {
    :accepted(status) => "OK {status.name}\n"
    :rejected(reason) => rejection(reason)
  }
}
