// Everyone's leave and extra days on one timeline, with the cover that's to spare on each day
// underneath.
import icons { Icon }
import ./chart { Bar, Kind }
import ./days { Day, Span, weekday }
import ./person { Person }
import ./rota { Need, Rota }
import ./words

const page_days = 28

pub view WallChart(rota: Rota, bars: List<Bar>, from: Day, cover_title: Str) {
  var start = from
  live weeks = chart.weeks_shown(bars, @start)

  // A `key` would do this too, but would rebuild thousands of cells for each card.
  task follow_the_date {
    restart on from

    @start = from
  }

  shown = @weeks else return
  has_earlier = bars.any(bar => bar.span.first < shown.first)
  has_later = bars.any(bar => bar.span.last > shown.last)

  <section class="card chart" aria-label="Wall chart">
    <header class="row">
      <h2>{words.dates_with_year(shown)}</h2>
      if has_earlier or has_later {
        <button
          class="ghost icon small"
          aria-label="Earlier weeks"
          disabled={not has_earlier}
          on.click={@start = shown.first - page_days}
        >
          <Icon name={icons.chevron_left}/>
        </button>
        <button
          class="ghost icon small"
          aria-label="Later weeks"
          disabled={not has_later}
          on.click={@start = shown.first + page_days}
        >
          <Icon name={icons.chevron_right}/>
        </button>
      }
      <div class="row end legend">
        for kind in Kind.all.filter(kind => bars.any(bar => bar.kind == kind)) {
          <small><span class="swatch is-{kind.name}"></span>{kind.label}</small>
        }
      </div>
    </header>
    <div class="scroller" tabindex="0" role="group" aria-label="Timeline">
      <div class="lines" style.--days={shown.last - shown.first + 1}>
        <Dates shown={shown}/>
        for who, member in rota.people key who {
          <PersonLine
            member={member}
            closed={rota.closed}
            shown={shown}
            bars={bars.filter(bar => bar.who == who and bar.span.overlaps(shown))}
          />
        }
        if not rota.needs.is_empty() { <h3>{cover_title}</h3> }
        for index, need in rota.needs key index {
          <CoverLine rota={rota} need={need} shown={shown}/>
        }
      </div>
    </div>
  </section>
}

view Dates(shown: Span) {
  <div class="line">
    <span class="name"></span>
    <div class="track">
      for monday in shown.first..shown.last by 7 {
        <small class="week">{words.day_and_month(monday)}</small>
      }
    </div>
  </div>
}

view PersonLine(member: Person, closed: [Day], shown: Span, bars: List<Bar>) {
  <div class="line">
    <span class="name">{member.profile.name}</span>
    <div class="track">
      for day in shown.first..=shown.last {
        <span class="cell" class.off={not member.usually_works(day, closed)}></span>
      }
    </div>
    <div class="track">
      for bar in bars key (bar.id, bar.span.first) {
        label = "{member.profile.name}, {words.dates(bar.span)}: {bar.kind.label}"
        <span
          class="leave is-{bar.kind.name}"
          role="img"
          aria-label={label}
          data-tip={label}
          style.grid-column-start={max(bar.span.first, shown.first) - shown.first + 1}
          style.grid-column-end={min(bar.span.last, shown.last) - shown.first + 2}
        ></span>
      }
    </div>
  </div>
}

view CoverLine(rota: Rota, need: Need, shown: Span) {
  <div class="line cover">
    <span class="name">{words.cover(need.skill)}</span>
    <div class="track">
      for day in shown.first..=shown.last {
        (present, required) = (rota.present(need, day), rota.required(need, day))
        if required == 0 {
          <span></span>
        } else {
          <span
            class="spare"
            class.tight={present == required}
            class.short={present < required}
            data-tip="{words.with_weekday(day)}: {present} in, {required} needed"
          >
            "{present - required}"
          </span>
        }
      }
    </div>
  </div>
}
