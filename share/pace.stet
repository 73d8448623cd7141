// How long a game waits for someone before the others may ask a robot to stand in for them.
pub table Pace | limit: Duration | label: Str {
  brisk        | 2m              | "2 minutes"
  relaxed      | 24h             | "a day"
}
