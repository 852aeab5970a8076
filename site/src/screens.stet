// Which screen is showing.
pub table Screen | title: Str {
  queue          | "Queue"
  requests       | "Requests"
  team           | "Team"
  cover          | "Cover"
  replies        | "Replies"
  absences       | "Absences"
}

pub var showing = Screen.queue

pub fn show(screen: Screen) { @showing = screen }
