// The final list of who is away when.
import csv
import fields
import ./days { Day }
import ./person { Person }
import ./rota { Rota }
import ./words

part proofs/runs

// One unbroken time away, from the first to the last working day that's missed. Approvals that
// overlap, or have no working day between them, make a single absence. An extra day counts as
// being back.
pub data Absence { who: Int, name: Text, first: Day, last: Day, back: Day, days: Int }
pub Absence is fields.Fields

// Whether leave keeps someone from a day that they would have worked.
spec fn misses(member: Person, day: Day, closed: [Day]) -> Bool {
  member.usually_works(day, closed) and member.is_away(day)
}

// Whether all that an absence says of this person is true.
spec fn Absence.is_true_of(self, member: Person, closed: [Day]) -> Bool {
  is_unbroken = every day: Day {
    if @first <= day < @back { not member.is_in_on_usual_or_extra_day(day, closed) }
  }

  has_ended = every day: Day {
    if @last < day < @back { not member.usually_works(day, closed) }
  }

  @name == member.profile.name
    and @first <= @last < @back
    and misses(member, @first, closed)
    and misses(member, @last, closed)
    and member.is_in_on_usual_or_extra_day(@back, closed)
    and is_unbroken
    and has_ended
    and @days == member.days_taken(closed).count(day => @first <= day <= @last)
}

pub fn list(rota: Rota) -> List<Absence> {
  claim every absence in result {
    rota.people.get(absence.who) is some(member) and absence.is_true_of(member, rota.closed)
  }

  // Nobody misses a day's work without being on the list.
  claim every who, member in rota.people {
    every day: Day {
      if misses(member, day, rota.closed) {
        any absence in result { absence.who == who and absence.first <= day <= absence.last }
      }
    }
  }

  // The list is in order, and someone is back before they're listed again.
  claim every later in 0..result.size {
    every earlier in 0..later {
      (a, b) = (result[earlier], result[later])
      a.first <= b.first and (a.who != b.who or a.back < b.first)
    }
  }

  claim terminates

  var all = List<Absence>()
  for who, member in rota.people {
    invariant every absence in all {
      not _rest.has(absence.who)
        and rota.people.get(absence.who) is some(away)
        and absence.is_true_of(away, rota.closed)
    }

    invariant all.all_distinct(absence => (absence.who, absence.first))
    invariant every a in all {
      every b in all {
        if a.who == b.who and a.first < b.first { a.back < b.first }
      }
    }

    all.append(absences_of(who, member, rota.closed))
  }

  all.sorted_by(absence => absence.first)
}

fn absences_of(who: Int, member: Person, closed: [Day]) -> List<Absence> {
  claim every absence in result { absence.who == who and absence.is_true_of(member, closed) }
  claim every day: Day {
    if misses(member, day, closed) {
      any absence in result { absence.first <= day <= absence.last }
    }
  }

  claim every later in 0..result.size {
    every earlier in 0..later { result[earlier].back < result[later].first }
  }

  var found = List<Absence>()
  var taken = member.days_taken(closed).sorted()
  spec var listed_to = Int.min_value()
  while not taken.is_empty() {
    // The missed days up to `listed_to` are in `found`, and the rest are still in `taken`.
    invariant are_unlisted(taken, member, closed, listed_to)
    invariant every absence in found {
      absence.who == who and absence.is_true_of(member, closed) and absence.back <= listed_to
    }

    invariant every day: Day {
      if misses(member, day, closed) and day <= listed_to {
        any absence in found { absence.first <= day <= absence.last }
      }
    }

    first = taken[0]
    var back = first
    while not member.is_in_on_usual_or_extra_day(back, closed) { back += 1 }

    count = taken.count(day => day < back)
    found.push(Absence {
      who,
      name: member.profile.name,
      first,
      last: taken[count - 1],
      back,
      days: count,
    })

    proof leading_days_make_an_absence(member, closed, taken, listed_to, found[found.size - 1])
    spec listed_to = back
    taken.remove_range(0, count)
  }

  found
}

pub fn as_text(absences: [Absence]) -> Text {
  absences.map(absence => absence.sentence()).join("\n")
}

fn Absence.sentence(self) -> Text {
  until = if @last > @first { " to {words.with_year(@last)}" } else { "" }
  "{@name}: {words.with_year(@first)}{until} ({words.days(@days)}), back {words.with_weekday(@back)}"
}

pub fn as_csv(absences: [Absence]) -> Text {
  var sheet = csv.Writer.for_people(',')
  sheet.write_row(["Name", "First day off", "Last day off", "Back on", "Working days"])
  for absence in absences {
    sheet.write_cell(absence.name)
    for day in [absence.first, absence.last, absence.back] {
      sheet.write_cell("{words.date_of(day)}")
    }

    sheet.write_cell("{absence.days}")
    sheet.end_row()
  }

  // Excel needs this mark to read the file as UTF-8.
  "\u{feff}{sheet.take_text()}"
}
