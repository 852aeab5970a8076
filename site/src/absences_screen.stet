import browser
import fields
import icons { Icon }
import extra/data_table
import ./absences { Absence }
import ./chart
import ./copy_button { CopyButton }
import ./desk
import ./extra_days { ExtraDay }
import ./review
import ./wall_chart { WallChart }
import ./words

const columns = [
  data_table.column("name", "Person", cell_class: "wrap"),
  data_table.column("first", "First day off"),
  data_table.column("last", "Last day off"),
  data_table.column("back", "Back on"),
  data_table.column("days", "Working days"),
]

const extra_columns = [
  data_table.column("name", "Person", sortable: false, cell_class: "wrap"),
  data_table.column("date", "Extra day", has_data: false),
]

fn as_text(away: [Absence], extra: [ExtraDay]) -> Text {
  var parts = List<Text>()
  if not away.is_empty() { parts.push(absences.as_text(away)) }
  if not extra.is_empty() { parts.push(extra_days.as_text(extra)) }
  parts.join("\n\n")
}

pub view AbsencesScreen() {
  var today = desk.today()
  live all = absences.list(desk.plan.rota)
  live extra = extra_days.list(desk.plan.rota)
  live table =
    data_table.table(@all, absence => "{absence.who} {absence.first}", columns, is_paged: false)

  <div class="stack">
    <header class="row">
      <hgroup>
        <h1>"Absence list"</h1>
        <p class="total">
          "{words.working_days(@all.sum(absence => absence.days))} of approved leave."
          if not review.places.is_empty() {
            " It isn't final, with {words.requests(review.places.size)} still waiting."
          }
        </p>
      </hgroup>
      if not (@all.is_empty() and @extra.is_empty()) {
        <div class="row screen-only">
          <CopyButton text={as_text(@all, @extra)}/>
          if not @all.is_empty() {
            <button on.click={Files.download(File([absences.as_csv(@all)], "absences.csv"))}>
              <Icon name={icons.download}/>"Download CSV"
            </button>
          }
          <button class="primary" on.click={Window.print()}>
            <Icon name={icons.printer}/>"Print"
          </button>
        </div>
      }
    </header>
    <WallChart
      rota={desk.plan.rota}
      bars={chart.bars(desk.plan).filter(bar => bar.kind is :approved | :extra)}
      from={@today}
      cover_title="People to spare"
    />
    <div class="card">
      <WholeTable table={@table} label="Absence list" empty="No leave has been approved yet.">
        view cell(absence, field) {
          match field {
            "first" => "{words.in_full(absence.first)}"
            "last" => "{words.in_full(absence.last)}"
            "back" => "{words.in_full(absence.back)}"
            else => "{@table.cell_text(absence, field)}"
          }
        }
      </WholeTable>
    </div>
    if not @extra.is_empty() { <ExtraDays all={@extra}/> }
  </div>
}

view ExtraDays(all: List<ExtraDay>) {
  live table =
    data_table.table(all, extra => "{extra.who} {extra.day}", extra_columns, is_paged: false)

  <section class="card stack extra-days">
    <h2>"Extra days"</h2>
    <WholeTable table={@table} label="Extra days">
      view cell(extra, field) {
        if field == "date" { "{words.in_full(extra.day)}" } else { "{extra.name}" }
      }
    </WholeTable>
  </section>
}

// A long table's own body has just the rows that are in view. It adds the rest for a printout, but
// too late for `Window.print`, and only up to 10,000.
view WholeTable<T: fields.Fields + Owned + Copy>(
  table: data_table.table<T>,
  label: Str,
  empty: Str = "",
  cell: view(T, Text),
) {
  <data_table.Table table={table} label={label} empty={empty}>
    view body() {
      for index, position in table.positions key position {
        row = table.row_at(position) else continue
        <data_table.TableRow table={table} index={index} row={row} cell={cell}/>
      }
    }
  </data_table.Table>
}
