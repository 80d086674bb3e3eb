import json

// An error's own text hides a Map's keys, in case they're private. Here they're what the user
// needs.
pub fn describe(problem: json.Error) -> Text {
  if problem.path.is_empty() { "{problem}" } else { "{json.quote(problem.path)}: {problem.reason}" }
}
