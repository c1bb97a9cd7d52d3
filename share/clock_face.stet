// The screens and the form show a time only to the minute.
import time { TimeOfDay }
import zone { LocalTime }

pub fn without_seconds(at: LocalTime) -> LocalTime {
  LocalTime { ..at, time: TimeOfDay { ..at.time, second: 0, ms: 0 } }
}
