// The list of extra days, and who relies on each.
import fields
import ./days { Day }
import ./person { Person }
import ./plan { Plan }
import ./rota { Rota }
import ./words

pub data ExtraDay { who: Int, name: Text, day: Day, is_needed: Bool }
pub ExtraDay is fields.Fields

spec fn ExtraDay.is_true_of(self, rota: Rota) -> Bool {
  rota.people.get(@who) is some(member)
    and member.extra_days.has(@day)
    and @name == member.profile.name
    and @is_needed == rota.depends_on(member, @day)
}

// Every booking, by date.
pub fn list(rota: Rota) -> List<ExtraDay> {
  claim every extra in result { extra.is_true_of(rota) }
  claim every who, member in rota.people {
    every day in member.extra_days {
      any extra in result { extra.who == who and extra.day == day }
    }
  }

  claim every later in 1..result.size { result[later - 1].day <= result[later].day }

  var all = List<ExtraDay>()
  for who, member in rota.people {
    for day in member.extra_days {
      all.push(ExtraDay {
        who,
        name: member.profile.name,
        day,
        is_needed: rota.depends_on(member, day),
      })
    }
  }

  all.sorted_by(extra => extra.day)
}

// A booking is called needed exactly if cancelling it would leave short a cover that the person is
// part of.
pub proof fn is_needed_just_if_missed(plan: Plan, extra: ExtraDay) {
  require extra.is_true_of(plan.rota)
  claim if after_cancelling(plan, extra.who, extra.day) returns after {
    extra.is_needed == any need in after.needs {
      need.counts(after.people[extra.who])
        and after.present(need, extra.day) < after.required(need, extra.day)
    }
  }
}

spec fn after_cancelling(plan: Plan, who: Int, day: Day) -> Rota {
  var after = copy plan
  after.cancel_extra_day(who, day)
  after.rota
}

// The people who are on leave that day from a cover that would be short without the stand-in.
pub fn relying_on(rota: Rota, stand_in: Person, day: Day) -> List<Int> {
  claim every who: Int {
    result.has(who)
      == (rota.people.get(who) is some(member)
        and member.usually_works(day, rota.closed)
        and member.is_away(day)
        and any need in rota.needs {
          need.counts(member)
            and need.counts(stand_in)
            and rota.present(need, day) - 1 < rota.required(need, day)
        })
  }

  short = rota.short_without(stand_in, day)
  var absent = List<Int>()
  for who, member in rota.people {
    is_on_leave = member.usually_works(day, rota.closed) and member.is_away(day)
    if is_on_leave and short.any(need => need.counts(member)) { absent.push(who) }
  }

  absent
}

pub fn as_text(all: [ExtraDay]) -> Text {
  lines = all.map(extra => "{extra.name}: {words.in_full(extra.day)}")
  "Extra days:\n{lines.join("\n")}"
}
