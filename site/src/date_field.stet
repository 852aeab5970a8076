import time

// The limits catch a year that's been typed as 27, or only half typed.
pub view DateField(label: Str, edit date: time.Date?, latest: time.Date? = none, ...input) {
  <label>
    {label}
    <input
      type="date"
      min="2000-01-01"
      max="{latest else time.Date { year: 2999, month: 12, day: 31 }}"
      value={edit @date}
      ...
    />
  </label>
}
