// A field for a time of day, which may be left blank.
import time { TimeOfDay }
import ../rules/celebration_day { day }
import ../rules/shot { Seconds }

// `on.change` is given the seconds since midnight.
pub view TimeField(seconds: Seconds?, on.change: Seconds?, ...input) {
  <input
    type="time"
    value={seconds.map(shown => TimeOfDay.from_ms_since_midnight(shown % day * 1000))}
    on.change={on.change(value.map(chosen => Seconds(chosen.ms_since_midnight() / 1000)))}
    ...
  />
}
