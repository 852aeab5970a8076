// A veterinary practice with a summer's requests, which a first visit opens on.
import time
import ./days { Day, Span }
import ./person { Allowance, Profile }
import ./plan { Plan }
import ./rota { Need }

// `week` has a dash for each day off, and `refused` is how many days ago that last happened.
table Staff | full_name: Str  | week: Str | skills: Str   | allowance: Allowance | refused: Int? {
  priya     | "Priya Nair"    | "MTWTF--" | "Vet,Surgery" | 18                   | 24
  tom       | "Tom Okafor"    | "MTWT-S-" | "Vet,Surgery" | 20                   | none
  hannah    | "Hannah Berg"   | "MTWTF--" | "Vet,Surgery" | 16                   | 200
  elena     | "Elena Rossi"   | "-TWTFS-" | "Vet"         | 17                   | none
  marcus    | "Marcus Webb"   | "M-W-FS-" | "Vet"         | 9                    | none
  aisha     | "Aisha Khan"    | "MTWTF--" | "Nurse"       | 19                   | 61
  jonas     | "Jonas Lind"    | "-TWTFS-" | "Nurse"       | 15                   | none
  mei       | "Mei Tanaka"    | "MTW----" | "Nurse"       | 11                   | none
  sam       | "Sam Rivera"    | "M--TFS-" | "Nurse"       | 14                   | none
  grace     | "Grace Adeyemi" | "MTWTF--" | "Front desk"  | 20                   | none
  leo       | "Leo Martin"    | "--WTFS-" | "Front desk"  | 12                   | 130
  nora      | "Nora Quinn"    | "MT--FS-" | "Front desk"  | 13                   | none
  robin     | "Robin Hale"    | "-------" | "Vet,Surgery" | 0                    | none
}

// Who asked, for which days, and why. Day 0 is the first Monday in July.
const wishes: List<(Staff, Int, Int, Text)> = [
  (:jonas, 22, 26, "Sailing course"),
  (:grace, 0, 4, ""),
  (:elena, 15, 19, "Moving house"),
  (:priya, 7, 18, "My sister's wedding in Kochi"),
  (:aisha, 23, 36, "School holidays"),
  (:tom, 14, 24, "Cottage with the kids"),
  (:hannah, 3, 8, "Walking in the Dolomites"),
  (:marcus, 14, 19, ""),
  (:leo, 2, 3, "Graduation"),
  (:mei, 7, 16, "Visiting my parents"),
  (:sam, 31, 40, "Road trip"),
  (:nora, 28, 40, "Camping in Brittany"),
  (:grace, 35, 46, "Family reunion"),
  (:hannah, 35, 46, ""),
  (:tom, 42, 47, "Cricket tour"),
  (:elena, 43, 54, "Home to Bologna"),
  (:marcus, 28, 46, "Cycling to the coast"),
  (:leo, 16, 26, "Festival"),
  (:jonas, 43, 47, ""),
  (:mei, 49, 51, ""),
  (:sam, 0, 5, "Half marathon"),
  (:nora, 11, 14, "Long weekend"),
  (:priya, 52, 53, ""),
  (:grace, 25, 28, "Long weekend"),
  (:aisha, 49, 53, ""),
  (:jonas, 11, 12, "A friend's birthday"),
  (:elena, 1, 2, ""),
]

// The first few are approved already, so that the chart has something on it.
const already_approved = 3

fn next_summer(today: Day) -> Day {
  date = time.Date.from_day_number(today)
  year = if date.month < 7 { date.year } else { date.year + 1 }
  time.Date { year, month: 7, day: 7 }.monday().day_number()
}

fn Staff.profile(self, today: Day) -> Profile {
  var pattern = [false; 7]
  for weekday in 0..7 { pattern[weekday] = @week[weekday] != '-' }
  Profile {
    name: @full_name,
    pattern,
    skills: @skills.split(',').list().map(skill => "{skill}"),
    allowance: @allowance,
    last_refused: if @refused is some(days_ago) { today - days_ago } else { none },
  }
}

pub fn practice(today: Day) -> Plan {
  var plan = Plan.empty()
  plan.set_needs([
    Need { skill: none, minimum: [6, 6, 6, 6, 6, 4, 0] },
    Need { skill: "Vet", minimum: [2, 2, 3, 2, 2, 1, 0] },
    Need { skill: "Surgery", minimum: [0, 2, 0, 2, 0, 0, 0] },
    Need { skill: "Nurse", minimum: [2, 2, 1, 2, 1, 1, 0] },
    Need { skill: "Front desk", minimum: [1, 1, 1, 1, 1, 1, 0] },
  ])

  people = Staff.all.map(member => plan.add_person(member.profile(today)))
  start = next_summer(today)
  for index, (member, first, last, note) in wishes {
    asked = Span { first: start + first, last: start + last }
    id = plan.add_request(people[Int(member)], asked, note: note)
    if index < already_approved { _ = plan.approve(id, asked, today) }
  }

  plan
}
