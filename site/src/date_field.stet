import time
import ./days { earliest_day, latest_day }

// The limits catch a year that's been typed as 27, or only half typed.
pub view DateField(label: Str, edit date: time.Date?, latest: time.Date? = none, ...input) {
  <label>
    {label}
    <input
      type="date"
      min="{time.Date.from_day_number(earliest_day)}"
      max="{latest else time.Date.from_day_number(latest_day)}"
      value={edit @date}
      ...
    />
  </label>
}
