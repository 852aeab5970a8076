// What the team lead should know, whichever screen she's on.
import locale
import ./desk
import ./margin
import ./plan_menu
import ./unreadable
import ./words

const max_dates_listed = 4

pub view Notices() {
  var today = desk.today()

  // The page may be left open overnight.
  task follow_the_date {
    loop {
      await sleep(1m)
      @today = desk.today()
    }
  }

  rota = desk.plan.rota
  short = margin.short_days(rota, @today)
  overdrawn = rota.people.values().filter(member => member.balance(rota.closed) < 0)

  if not unreadable.texts.is_empty() {
    <p class="alert danger row screen-only" role="alert">
      <span>
        "The plan that was saved in this browser couldn't be read. If you have a backup, open it from the menu."
      </span>
      <button class="small end" on.click={unreadable.download()}>"Download it"</button>
      <button class="small" on.click={unreadable.dismiss()}>"Dismiss"</button>
    </p>
  }
  if desk.is_example {
    <div class="row example screen-only">
      <span>"You're trying an example: one summer at a veterinary practice."</span>
      <button class="link end" on.click={plan_menu.start_empty()}>"Start with my own team"</button>
      <button class="link" on.click={desk.keep_example()}>"Keep this one"</button>
    </div>
  }
  if not short.is_empty() {
    <p class="alert danger" role="alert">
      "Since the team or its cover changed, approved leave leaves you short on {abridge(short.map(words.with_weekday))}. Withdraw some under Requests, or change the cover."
    </p>
  }
  if not overdrawn.is_empty() {
    <p class="alert warning" role="alert">
      "Approved leave is now more than the balance for {locale.list(overdrawn.map(member => member.profile.name))}."
    </p>
  }
}

fn abridge(dates: [Text]) -> Text {
  if dates.size <= max_dates_listed { return locale.list(dates) }
  "{dates[..max_dates_listed].join(", ")} and {dates.size - max_dates_listed} more"
}
