// Where a held hive stands: what the beekeeper has still to do before she clears it.
import time { Date }
import ./inspections
import ./shown_rule { is_standing_after }
import ./state { State }

const days_for_disease_to_show = 21

pub type Standing = suspect | sick | doubtful | ready(inspected_on: Date) | waiting(due: Date)

// For a hive that's held only by moves. `last_day` is that of the latest one.
pub fn after_moves(db: State, hive_id: Str, last_day: Date) -> Standing {
  claim is_standing_after(db, hive_id, last_day, result)

  due = last_day.plus_days(days_for_disease_to_show) else panic("a move's day has come")
  inspection = inspections.latest(db, hive_id) else return :waiting(due)
  match inspection.finding {
    :sick => :sick
    :doubtful => :doubtful
    :healthy if inspection.day >= due => :ready(inspection.day)
    :healthy => :waiting(due)
  }
}
