// reminders.tests and relay.tests have the scenes in which reminders are sent.
import json

test "a reminder that an earlier release queued still says what was missing" {
  (flags, missing) = each(
    (`"is_student": true`, Missing.project_on_offer),
    (`"is_student": false`, Missing.ranking),
    (`"is_student": true, "has_ranking": false`, Missing.project_on_offer),
    (`"is_student": true, "has_ranking": true`, Missing.project_on_offer),  // They changed sides.
    (`"is_student": false, "has_ranking": false`, Missing.ranking),
    (`"is_student": false, "has_ranking": true`, Missing.student_to_place),
  )
  expect json.decode<Reminder>("\{\"round\": 1, \"user_id\": \"di\", {flags}}").missing() == missing
}
