// The final list of who is away when.
import csv
import fields
import ./days { Day }
import ./person { Person }
import ./rota { Rota }
import ./words

// One unbroken time away, from the first to the last working day that's missed. Approvals that
// overlap, or have no working day between them, make a single absence.
pub data Absence { who: Int, name: Text, first: Day, last: Day, back: Day, days: Int }
pub Absence is fields.Fields

pub fn list(rota: Rota) -> List<Absence> {
  var all = List<Absence>()
  for who, member in rota.people { all.append(absences_of(who, member, rota.closed)) }
  all.sorted_by(absence => absence.first)
}

fn absences_of(who: Int, member: Person, closed: [Day]) -> List<Absence> {
  var found = List<Absence>()
  var taken = member.days_taken(closed).sorted()
  while not taken.is_empty() {
    first = taken[0]
    var back = first
    while not member.is_on_duty(back, closed) { back += 1 }
    count = taken.count(day => day < back)
    found.push(Absence {
      who,
      name: member.profile.name,
      first,
      last: taken[count - 1],
      back,
      days: count,
    })

    taken.remove_range(0, count)
  }

  found
}

pub fn as_text(absences: [Absence]) -> Text {
  absences.map(absence => absence.sentence()).join("\n")
}

fn Absence.sentence(self) -> Text {
  until = if @last > @first { " to {words.with_year(@last)}" } else { "" }
  "{@name}: {words.with_year(@first)}{until} ({words.days(@days)}), back {words.with_weekday(@back)}"
}

pub fn as_csv(absences: [Absence]) -> Text {
  var sheet = csv.Writer.for_people(',')
  sheet.write_row(["Name", "First day off", "Last day off", "Back on", "Working days"])
  for absence in absences {
    sheet.write_cell(absence.name)
    for day in [absence.first, absence.last, absence.back] {
      sheet.write_cell("{words.date_of(day)}")
    }

    sheet.write_cell("{absence.days}")
    sheet.end_row()
  }

  // Excel needs this mark to read the file as UTF-8.
  "\u{feff}{sheet.take_text()}"
}
