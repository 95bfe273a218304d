// How times and needs are put into words.
import ../rules/queue { Place }
import ../rules/turns { Time }

pub fn stopwatch(seconds: Int) -> Text {
  whole = max(seconds, 0)
  (hours, minutes, rest) = (whole / 3600, whole / 60 % 60, (whole % 60).zero_pad(2))
  if hours > 0 { "{hours}:{minutes.zero_pad(2)}:{rest}" } else { "{minutes}:{rest}" }
}

expect [-5, 0, 65, 3599, 3725].map(stopwatch) == ["0:00", "0:00", "1:05", "59:59", "1:02:05"]

pub fn countdown(due: Time, now: Time) -> Text {
  if due > now {
    "due in {stopwatch(due - now)}"
  } else if due == now {
    "due now"
  } else {
    "due {stopwatch(now - due)} ago"
  }
}

pub fn reason(place: Place, now: Time) -> Text {
  match place.need {
    :promise_due | :promise_ahead => "Promise {countdown(place.time, now)}"
    :reply => "Waiting on you for {stopwatch(now - place.time)}"
    :nudge => "Quiet for {stopwatch(now - place.time)}"
    :nothing => "Their turn for {stopwatch(now - place.time)}"
  }
}
