// Words a study for the terminal.
import unicode
import ./measures { Measures }
import ./rankers { Policy }
import ./stats
import ./study { Plan, Study, Trial }

pub fn text(study: Study) -> Text {
  [introduction(study.plan), satisfaction(study), concentration(study)].join("\n")
}

fn introduction(plan: Plan) -> Text {
  shape = plan.shape
  """
    Recommendation feedback sandbox
    {counted(plan.worlds, "world")} from seed {plan.seed}, {counted(shape.days, "day")}, {counted(shape.viewers, "viewer")}, lists of {plan.rules.list_size}
    {counted(shape.catalog, "video")} at the launch, then {counted(shape.uploads, "upload")} a day
    Figures are means over the worlds, ± one standard error.

    """
}

fn satisfaction(study: Study) -> Text {
  notes = """
    Satisfaction is a viewer's interest in the videos they look at, out of 100.
    Taste shift is how much of their interest has moved to other topics.
    """
  var rows: Rows = [["Ranker", "All days", "Final quarter", "Taste shift"]]
  for trial in study.compared {
    rows.push([
      name(trial.policy),
      cell(trial, :score, world => world.satisfaction),
      cell(trial, :score, world => world.final_satisfaction),
      cell(trial, :percent, world => world.taste_shift),
    ])
  }

  section("VIEWER SATISFACTION", notes, rows)
}

fn concentration(study: Study) -> Text {
  notes = "Gini is 0 if all videos get the same clicks, and near 1 if one gets them all."
  top = "Top {study.plan.rules.list_size}'s share of clicks"
  var rows: Rows = [["Ranker", top, "Gini", "Videos never shown"]]
  for trial in study.compared {
    rows.push([
      name(trial.policy),
      cell(trial, :percent, world => world.top_share),
      cell(trial, :ratio, world => world.gini),
      cell(trial, :percent, world => world.never_shown),
    ])
  }

  section("CONCENTRATION OF ATTENTION", notes, rows)
}

// The headings, and then the cells of each row.
type Rows = List<List<Text>>

fn section(title: Str, notes: Str, rows: Rows) -> Text { "{title}\n{notes}\n\n{columns(rows)}" }

// Lines up a column of names on the left, and the figures on the right.
fn columns(rows: Rows) -> Text {
  var alignments = List.filled(rows[0].size, unicode.Align.right)
  alignments[0] = :left
  unicode.format_table(rows, alignments).lines().map(line => "  {line}\n").join("")
}

table Unit | scale: F64 | places: Size | suffix: Str {
  score    | 100.0      | 1            | ""
  percent  | 100.0      | 0            | "%"
  ratio    | 1.0        | 3            | ""
}

fn Unit.format(self, value: F64) -> Text { (value * @scale).to_fixed(@places) }

// Sums up a figure over the worlds that define it.
fn cell(trial: Trial, unit: Unit, figure: fn(Measures) -> F64?) -> Text {
  summary(trial.worlds.filter_map(figure), unit)
}

fn summary(values: [F64], unit: Unit) -> Text {
  mean = stats.mean(values) else return "n/a"
  error = stats.standard_error(values) else return "{unit.format(mean)}{unit.suffix}"
  "{unit.format(mean)}{unit.suffix} ±{unit.format(error)}"
}

fn name(policy: Policy) -> Text {
  match policy {
    :random => "Random"
    :popularity => "Popularity"
    :thompson => "Thompson sampling"
    :reserved(slots) => counted(slots, "reserved slot")
  }
}

fn counted(count: Int, noun: Str) -> Text { count.with_noun(noun, "{noun}s") }
