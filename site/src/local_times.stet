// The server doesn't know anyone's time zone, so a refusal for a limit gives its time in UTC.
import calls { CallError }
import locale
import time
import ../../share/waiting { wait_code }

// Rewords such a refusal by the reader's own clock, and leaves any other as it is.
pub fn localize(refusal: CallError) -> CallError {
  utc = refusal.code?.strip_prefix(wait_code) else return refusal
  at = time.parse(utc) else panic("the server sends a Moment")

  // Someone who comes back on the second that's shown isn't refused again.
  shown = locale.date_time(at.round_up(1s), time_style: :medium)
  CallError { ..refusal, message: refusal.message.replace(utc, shown) }
}
