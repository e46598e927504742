// Words a study for the terminal. What it advises is decided in advice.stet.
import unicode
import ./advice { SlotAdvice, Verdict }
import ./discovery { Miss }
import ./measures { Measures }
import ./rankers { Pin, Policy }
import ./stats
import ./study { Plan, Study, Outcome }

const examples_per_ranker = 3

pub fn text(study: Study) -> Text {
  var sections: List<Text> = [
    introduction(study.plan),
    satisfaction(study),
    concentration(study),
    undiscovered(study),
    luck(study),
  ]
  if study.plan.rules.pin is some(pin) { sections.push(pinned(study, pin)) }
  sections.push(exploration(study))
  if not study.budgets.is_empty() { sections.push(budgets(study)) }
  sections.join("\n")
}

fn introduction(plan: Plan) -> Text {
  shape = plan.shape
  var optional_rules = ""
  if plan.rules.budget is some(budget) {
    optional_rules.add("A video's budget is {counted(budget, "turn")} in the reserved slots\n")
  }

  if plan.rules.drops_weak { optional_rules.add("Weak newcomers are dropped\n") }
  if plan.rules.pin is some(pin) {
    upload_day = plan.upload_day(pin.video)
    var days = "through day {pin.last_day.with_commas()}"
    if 2 <= upload_day <= pin.last_day { days = "from day {upload_day.with_commas()} {days}" }
    optional_rules.add("Video {video_name(pin.video)} is pinned first {days}\n")
  }

  """
    Recommendation feedback sandbox
    {counted(plan.worlds, "world")} from seed {plan.seed}, {counted(shape.days, "day")}, {counted(shape.viewers, "viewer")}, lists of {plan.rules.list_size}
    {counted(shape.catalog, "video")} at the launch, then {counted(shape.uploads, "upload")} a day
    Position bias {plan.behavior.position_bias}, drift {plan.behavior.drift}
    {optional_rules}Figures are means over the worlds, ± one standard error.

    """
}

fn satisfaction(study: Study) -> Text {
  notes = """
    Satisfaction is a viewer's interest in the videos they look at, out of 100.
    Taste shift is how much of their interest has moved to other topics.
    """
  var rows: Rows = [["Ranker", "All days", "Final quarter", "Taste shift"]]
  for outcome in study.compared {
    rows.push([
      name(outcome.policy),
      cell(outcome, :score, world => world.satisfaction),
      cell(outcome, :score, world => world.final_satisfaction),
      cell(outcome, :percent, world => world.taste_shift),
    ])
  }

  section("VIEWER SATISFACTION", notes, rows)
}

fn concentration(study: Study) -> Text {
  notes = "Gini is 0 if all videos get the same clicks, and near 1 if one gets them all."
  top = "Top {study.plan.rules.list_size}'s share of clicks"
  var rows: Rows = [["Ranker", top, "Gini", "Videos never shown"]]
  for outcome in study.compared {
    rows.push([
      name(outcome.policy),
      cell(outcome, :percent, world => world.top_share),
      cell(outcome, :ratio, world => world.gini),
      cell(outcome, :percent, world => world.never_shown),
    ])
  }

  section("CONCENTRATION OF ATTENTION", notes, rows)
}

fn undiscovered(study: Study) -> Text {
  plan = study.plan
  notes = """
    A good video was among the {plan.rules.list_size} most appealing online on the day of its upload.
    It's discovered at {counted(discovery.clicks_to_be_discovered(plan.shape), "click")}. Uploads in the final quarter aren't judged.
    """
  var rows: Rows = [["Ranker", "Never discovered", "In all worlds"]]
  var examples: Rows = [
    ["Best ones missed", "World", "Video", "Appeal", "Day", "Impressions", "Clicks"],
  ]
  for outcome in study.compared {
    good = outcome.worlds.sum(world => Int(world.discovery.good))
    misses = misses_by_appeal(outcome)
    rows.push([
      name(outcome.policy),
      cell(outcome, :percent, world => world.missed_share()),
      "{misses.size.with_commas()} of {good.with_commas()}",
    ])

    for (world, miss) in misses.first_items(examples_per_ranker) {
      examples.push([
        name(outcome.policy),
        "{world}",
        video_name(miss.video),
        Unit.score.format(miss.appeal),
        "{miss.tally.uploaded_on}",
        miss.tally.impressions.with_commas(),
        miss.tally.clicks.with_commas(),
      ])
    }
  }

  totals = section("GOOD VIDEOS NEVER DISCOVERED", notes, rows)
  if examples.size == 1 { totals } else { "{totals}\n{columns(examples)}" }
}

// Returns each miss with the number of its world, the most appealing first.
fn misses_by_appeal(outcome: Outcome) -> List<(Int, Miss)> {
  var misses = List<(Int, Miss)>()
  for index, world in outcome.worlds {
    for miss in world.discovery.missed { misses.push((index + 1, miss)) }
  }

  misses.sorted_by(((_, miss)) => -miss.appeal)
}

fn luck(study: Study) -> Text {
  size = study.plan.rules.list_size
  var notes = """
    Lucky videos were in the top {size} by clicks after the launch, but not by appeal.
    Unlucky ones were in the top {size} by appeal, but not by clicks. There are as many
    of each. These are their shares of the final quarter's clicks.
    """
  if study.compared.any(outcome => outcome.worlds.any(world => world.contest is none)) {
    notes.add("\nWorlds with no lucky videos are left out.")
  }

  var rows: Rows = [["Ranker", "Lucky", "Unlucky", "Worlds where luck won"]]
  for outcome in study.compared {
    contests = outcome.worlds.filter_map(world => world.contest)
    wins = contests.count(contest => contest.luck_won())
    rows.push([
      name(outcome.policy),
      summary(contests.filter_map(contest => contest.lucky_share()), :percent),
      summary(contests.filter_map(contest => contest.unlucky_share()), :percent),
      if contests.is_empty() { "n/a" } else { "{wins} of {contests.size}" },
    ])
  }

  section("DOES EARLY LUCK OUTWEIGH QUALITY?", notes, rows)
}

fn pinned(study: Study, pin: Pin) -> Text {
  notes =
    "These are video {video_name(pin.video)}'s shares of the final quarter's lists and clicks."
  var rows: Rows = [["Ranker", "Lists", "Clicks"]]
  for outcome in study.compared {
    rows.push([
      name(outcome.policy),
      cell(outcome, :percent, world => world.pin?.list_share),
      cell(outcome, :percent, world => world.pin?.click_share),
    ])
  }

  var output = section("DOES A PINNED VIDEO STAY ON TOP?", notes, rows)
  for outcome in study.compared {
    if not outcome.had_room_for_pin() { output.add("\n{no_room(outcome)}") }
  }

  output
}

fn no_room(outcome: Outcome) -> Text {
  results = outcome.worlds.filter_map(world => world.pin)
  without = results.sum(pin => Int(pin.lists_without)).with_commas()
  due = results.sum(pin => Int(pin.lists_due))
  "With {name(outcome.policy)}, the pin had no room in {without} of {counted(due, "list")}.\n"
}

fn exploration(study: Study) -> Text {
  notes = """
    Trial is the median upload's impressions in its first {counted(study.plan.rules.newcomer_days, "day")}.
    The slots that aren't reserved go to the best click rates.
    """
  rows = rows_for_advice(
    "Ranker",
    study.sweep + study.compared.filter(outcome => outcome.policy is :thompson),
    outcome => name(outcome.policy),
    Column.all.filter(column => column != :filled),
  )
  compared = section("HOW MUCH EXPLORATION DO NEW VIDEOS NEED?", notes, rows)
  "{compared}\n{slot_advice(advice.on_slots(study))}"
}

fn slot_advice(advised: SlotAdvice) -> Text {
  var output = ""
  for outcome in advised.left_out {
    output.add("{no_room(outcome)}That row is left out of this advice.\n")
  }

  winner = advised.verdict.winner
  output.add("Of these slot counts, satisfaction was highest with {name(winner.policy)}.\n")
  if stats.mean(winner.figures(world => world.median_trial)) is some(trial) {
    count = trial.round().to_int() else panic("a mean of counts fits in an Int")
    output.add("That gave the median upload a trial of {counted(count, "impression")}.\n")
  }

  output.add(close_calls("Slot counts", advised.verdict, outcome => slot_count(outcome.policy)))
  output + listed(
    "Rankers with higher satisfaction still",
    advised.higher_still,
    outcome => name(outcome.policy),
  )
}

fn budgets(study: Study) -> Text {
  slots = name(:reserved(study.plan.slots))
  notes = "Each row has {slots}. Filled is the share that went to turns."
  rows =
    rows_for_advice("Budget", study.budgets, outcome => budget_name(outcome.budget), Column.all)
  compared = section("HOW LARGE A BUDGET DO NEW VIDEOS NEED?", notes, rows)
  "{compared}\n{budget_advice(advice.on_budgets(study))}"
}

fn budget_advice(advised: Verdict?) -> Text {
  verdict =
    advised else return "Some lists had no room for the pin, so these budgets can't be compared.\n"
  "Of these budgets, satisfaction was highest with {budget_in_sentence(verdict.winner)}.\n"
    + close_calls("Budgets", verdict, budget_in_sentence)
}

// The columns of the tables on slots and on budgets, in order. Only the second has Filled.
table Column       | heading: Str       | unit: Unit {
  trial            | "Trial"            | :count
  filled           | "Filled"           | :percent
  satisfaction     | "Satisfaction"     | :score
  final_quarter    | "Final quarter"    | :score
  never_discovered | "Never discovered" | :percent
}

fn Column.figure(self, world: Measures) -> F64? {
  match self {
    :trial => world.median_trial
    :filled => world.filled
    :satisfaction => world.satisfaction
    :final_quarter => world.final_satisfaction
    :never_discovered => world.missed_share()
  }
}

// Returns a row for each outcome, which has its label under `heading`, and then its figures.
fn rows_for_advice(
  heading: Str,
  outcomes: [Outcome],
  label: fn(Outcome) -> Text,
  shown: [Column],
) -> Rows {
  var rows: Rows = [[heading] + shown.map(column => Text(column.heading))]
  for outcome in outcomes {
    cells = shown.map(column => cell(outcome, column.unit, world => column.figure(world)))
    rows.push([label(outcome)] + cells)
  }

  rows
}

fn close_calls(kind: Str, verdict: Verdict, label: fn(Outcome) -> Text) -> Text {
  close = verdict.close_calls else return "One world can't show whether that's more than chance.\n"
  listed("{kind} that weren't clearly worse", close, label)
}

// Returns a line that names the outcomes, or no line if there are none.
fn listed(opening: Str, outcomes: [Outcome], label: fn(Outcome) -> Text) -> Text {
  if outcomes.is_empty() { "" } else { "{opening}: {outcomes.map(label).join(", ")}.\n" }
}

// The headings, and then the cells of each row.
type Rows = List<List<Text>>

fn section(title: Str, notes: Str, rows: Rows) -> Text { "{title}\n{notes}\n\n{columns(rows)}" }

// Lines up a column of names on the left, and the figures on the right.
fn columns(rows: Rows) -> Text {
  var alignments = List.filled(rows[0].size, unicode.Align.right)
  alignments[0] = :left
  unicode.format_table(rows, alignments).lines().map(line => "  {line}\n").join("")
}

table Unit | scale: F64 | places: Size | suffix: Str {
  score    | 100.0      | 1            | ""
  percent  | 100.0      | 0            | "%"
  ratio    | 1.0        | 3            | ""
  count    | 1.0        | 0            | ""
}

fn Unit.format(self, value: F64) -> Text { (value * @scale).to_fixed(@places) }

// Sums up a figure over the worlds that define it.
fn cell(outcome: Outcome, unit: Unit, figure: fn(Measures) -> F64?) -> Text {
  summary(outcome.figures(figure), unit)
}

fn summary(values: [F64], unit: Unit) -> Text {
  mean = stats.mean(values) else return "n/a"
  error = stats.standard_error(values) else return "{unit.format(mean)}{unit.suffix}"
  "{unit.format(mean)}{unit.suffix} ±{unit.format(error)}"
}

fn name(policy: Policy) -> Text {
  match policy {
    :random => "Random"
    :popularity => "Popularity"
    :thompson => "Thompson sampling"
    :reserved(slots) => counted(slots, "reserved slot")
  }
}

fn slot_count(policy: Policy) -> Text {
  :reserved(slots) = policy else panic("a sweep only has reserved slots")
  "{slots}"
}

fn video_name(video: Int) -> Text { "#{video + 1}" }

fn budget_name(budget: Size?) -> Text {
  if budget is some(turns) { counted(turns, "turn") } else { "No limit" }
}

fn budget_in_sentence(outcome: Outcome) -> Text { budget_name(outcome.budget).lower_ascii() }

fn counted(count: Int, noun: Str) -> Text { count.with_noun(noun, "{noun}s") }
