// These tests run the real main on a simulated machine.
import server/scenarios { CommandResult, run_command }
import ./fixtures { last_paragraph }
import ./little { Few, FewOrNone, Little }

fn with_tool(scene: fn()) { scenarios.run(main, autostart: false, scene) }

const small = "--worlds 2 --days 8 --viewers 20 --catalog 12 --list-size 4"

test "the same options give the same report, and another seed gives other figures" with scenarios {
  with_tool(() => {
    first = run_command(small)
    expect first.exit_code == 0 and first.stderr == ""
    expect first.stdout.contains("2 worlds from seed 1, 8 days, 20 viewers, lists of 4\n")
    expect run_command(small) == first
    expect run_command("{small} --seed 2").stdout.replace("seed 2", "seed 1") != first.stdout
  })
}

test "a fifth of the list is reserved, unless --slots is given" with scenarios {
  with_tool(() => {
    expect run_command(small).stdout.contains("  1 reserved slot  ")
    expect run_command("{small} --slots 4").stdout.contains("  4 reserved slots  ")
  })
}

test "the default number of reserved slots is a fifth of the list, rounded up" {
  (list_size, slots) = each((1, 1), (5, 1), (6, 2), (10, 2), (11, 3))
  expect Options { list_size: Positive(list_size), slots: none }.plan().slots == slots
}

test "the defaults are the ones that README.md's figures come from" {
  expect Options { slots: none }.plan() == Plan {
    worlds: 8,
    seed: 1,
    shape: Shape { days: 120, viewers: 400, catalog: 200, uploads: 3 },
    rules: Rules { list_size: 10, newcomer_days: 14 },
    behavior: Behavior { position_bias: 1.0, drift: 0.005 },
    slots: 2,
  }
}

test "the command prints the study that its options ask for" with scenarios {
  plan = Plan {
    worlds: 2,
    seed: -7,
    shape: Shape { days: 9, viewers: 11, catalog: 8, uploads: 1 },
    rules: Rules { list_size: 5, newcomer_days: 3 },
    behavior: Behavior { position_bias: 0.0, drift: 0.25 },
    slots: 4,
  }

  with_tool(() => {
    printed = run_command(
      "--worlds 2 --seed -7 --days 9 --viewers 11 --catalog 8 --uploads 1 --list-size 5"
        + " --newcomer-days 3 --position-bias 0 --drift 0.25 --slots 4"
    )
    expect printed == CommandResult { exit_code: 0, stdout: report.text(study.run(plan)) }
  })
}

test "the advice says so when popularity beats every number of reserved slots" with scenarios {
  with_tool(() => {
    printed = run_command("--days 1 --seed 6").stdout
    expect printed.contains("  Popularity         19.5 ±")
    expect printed.contains("  0 reserved slots     n/a     18.5 ±")

    advice = last_paragraph(printed)
    expect advice.contains("highest with 0 reserved slots") and advice.contains("Popularity")
  })
}

test "the heading gives the position bias and the drift, in the fewest digits" with scenarios {
  (options, line) = each(
    ("", "Position bias 1, drift 0.005"),
    (" --position-bias 0.50 --drift 1.0", "Position bias 0.5, drift 1"),
    (" --position-bias 10 --drift 0.000", "Position bias 10, drift 0"),
    (" --position-bias -0 --drift 0.00000010", "Position bias 0, drift 1e-7"),
    (" --drift 0.30000000000000004", "Position bias 1, drift 0.30000000000000004"),
  )
  with_tool(() => {
    expect run_command("{small}{options}").stdout.contains(" a day\n{line}\nFigures are means")
  })
}

test "the heading has a line for a budget, and one for dropping weak newcomers" with scenarios {
  (options, lines) = each(
    ("--budget 1", "A video's budget is 1 turn in the reserved slots"),
    (
      "--drop-weak --budget 1000000000",
      "A video's budget is 1,000,000,000 turns in the reserved slots\nWeak newcomers are dropped",
    ),
  )
  with_tool(() => {
    expect run_command("{small} {options}").stdout.contains("0.005\n{lines}\nFigures are means")
  })
}

test "the heading's last line before the figures is for a pin" with scenarios {
  (options, lines) = each(
    ("--pin 1", "Video #1 is pinned first through day 14"),
    ("--pin 36 --pin-days 0", "Video #36 is pinned first through day 0"),
    ("--pin 15", "Video #15 is pinned first through day 14"),
    ("--pin 16 --pin-days 2", "Video #16 is pinned first from day 2 through day 2"),
    (
      "--uploads 200 --pin 1234 --pin-days 1000000000 --drop-weak",
      "Weak newcomers are dropped\nVideo #1234 is pinned first from day 7 through day 1,000,000,000",
    ),
  )
  with_tool(() => {
    expect run_command("{small} {options}").stdout.contains("0.005\n{lines}\nFigures are means")
  })
}

// The reports in golden/ came from the project's owner, and not from this program.
const golden = embed "golden/"

// Expects these options to print just what's in one of those files.
fn expect_report(file: Str, options: Str) {
  (_, expected) = golden.first_where(((name, _)) => name == file) else panic("no such report")
  with_tool(() => {
    expect run_command(options) == CommandResult { exit_code: 0, stdout: expected.utf8_lossy() }
  })
}

test "with few worlds, it takes a wider gap to be clearly worse" with scenarios {
  expect_report(
    "two-worlds.txt",
    "--worlds 2 --seed 3 --days 12 --viewers 20 --catalog 12 --uploads 1 --list-size 4 --newcomer-days 3",
  )
  expect_report(
    "three-worlds.txt",
    "--worlds 3 --seed 1 --days 12 --viewers 20 --catalog 12 --uploads 1 --list-size 4 --newcomer-days 3",
  )
  expect_report(
    "eight-worlds.txt",
    "--worlds 8 --seed 2 --days 12 --viewers 20 --catalog 12 --uploads 1 --list-size 4 --newcomer-days 3",
  )
}

test "rankers correct their click rates for the site's own position bias" with scenarios {
  expect_report(
    "bias-zero.txt",
    "--worlds 1 --days 16 --viewers 40 --catalog 20 --uploads 1 --list-size 5 --newcomer-days 4 --position-bias 0",
  )
  expect_report(
    "bias-half.txt",
    "--worlds 1 --days 16 --viewers 40 --catalog 20 --uploads 1 --list-size 5 --newcomer-days 4 --seed 2 --position-bias 0.50 --drift 0.1",
  )
  expect_report(
    "bias-two.txt",
    "--worlds 1 --days 16 --viewers 40 --catalog 20 --uploads 1 --list-size 5 --newcomer-days 4 --position-bias 2 --drift 0",
  )
}

test "a report on thousands of videos takes all of them into account" with scenarios {
  expect_report(
    "large-catalog.txt",
    "--worlds 1 --days 8 --viewers 40 --catalog 4000 --uploads 200 --list-size 5",
  )
}

test "--drop-weak applies to every number of reserved slots, and adds no section" with scenarios {
  expect_report(
    "drop-weak.txt",
    "--worlds 3 --seed 3 --days 12 --viewers 80 --catalog 10 --uploads 2 --list-size 4 --newcomer-days 6 --drop-weak",
  )
}

test "--budget ends the report by comparing budgets, with or without --drop-weak" with scenarios {
  expect_report(
    "budget.txt",
    "--worlds 4 --days 16 --viewers 60 --catalog 12 --uploads 2 --list-size 5 --slots 2 --newcomer-days 4 --budget 30",
  )
  expect_report(
    "budget-and-drop-weak.txt",
    "--worlds 3 --seed 2 --days 12 --viewers 80 --catalog 8 --uploads 1 --list-size 4 --slots 3 --newcomer-days 5 --position-bias 0.7 --budget 100 --drop-weak",
  )
}

test "a budget of 0 is like no reserved slots, and a large one is like no limit" with scenarios {
  expect_report(
    "budget-zero.txt",
    "--worlds 2 --days 6 --viewers 20 --catalog 6 --uploads 1 --list-size 3 --newcomer-days 3 --budget 0",
  )
  expect_report(
    "budget-unreached.txt",
    "--worlds 2 --days 6 --viewers 20 --catalog 6 --uploads 1 --list-size 3 --newcomer-days 3 --budget 1000",
  )
}

test "budgets are compared even in one world, or with no reserved slots" with scenarios {
  expect_report(
    "budget-one-world.txt",
    "--worlds 1 --days 4 --viewers 10 --catalog 3 --uploads 1 --list-size 3 --slots 3 --newcomer-days 2 --budget 1",
  )
  expect_report(
    "budget-no-slots.txt",
    "--worlds 2 --days 4 --viewers 10 --catalog 4 --uploads 0 --list-size 2 --slots 0 --budget 5",
  )
}

test "--pin adds a section after the one on luck, even with nothing pinned" with scenarios {
  expect_report(
    "pin.txt",
    "--worlds 3 --days 12 --viewers 30 --catalog 15 --uploads 2 --list-size 4 --newcomer-days 1 --pin 7 --pin-days 4",
  )
  expect_report(
    "pin-zero-days.txt",
    "--worlds 3 --days 12 --viewers 30 --catalog 15 --uploads 2 --list-size 4 --newcomer-days 1 --pin 7 --pin-days 0",
  )
  expect_report(
    "pin-upload.txt",
    "--worlds 2 --days 20 --viewers 30 --catalog 15 --uploads 2 --list-size 4 --newcomer-days 1 --seed 5 --pin 16",
  )
}

test "a pin applies to every budget too, and may outlast the run" with scenarios {
  expect_report(
    "pin-with-budget.txt",
    "--worlds 1 --seed 4 --days 8 --viewers 20 --catalog 3 --uploads 0 --list-size 3 --slots 1 --budget 30 --drop-weak --pin 2 --pin-days 3",
  )
  expect_report(
    "pin-throughout.txt",
    "--worlds 2 --seed 15 --days 5 --viewers 25 --catalog 6 --uploads 1 --list-size 3 --newcomer-days 1 --pin 6 --pin-days 1000",
  )
}

test "a row that had no room for the pin is named, and left out of the advice" with scenarios {
  expect_report(
    "no-room.txt",
    "--worlds 3 --seed 1 --days 10 --viewers 30 --catalog 15 --uploads 2 --list-size 4 --newcomer-days 3 --position-bias 4 --pin 7 --pin-days 10",
  )
  expect_report(
    "no-room-late-upload.txt",
    "--worlds 2 --days 10 --viewers 30 --catalog 15 --uploads 2 --list-size 4 --newcomer-days 3 --pin 24 --pin-days 5",
  )
  expect_report(
    "no-room-budget.txt",
    "--worlds 2 --seed 3 --days 10 --viewers 30 --catalog 15 --uploads 2 --list-size 4 --newcomer-days 3 --slots 4 --budget 20 --pin 7 --pin-days 6",
  )
}

test "worlds with no lucky videos are left out of the section on luck" with scenarios {
  expect_report(
    "no-lucky-videos.txt",
    "--worlds 6 --seed 2 --days 10 --viewers 60 --catalog 5 --uploads 2 --list-size 4 --newcomer-days 3 --pin 24 --pin-days 0",
  )
}

test "a pin that had no room in a run's only list is reported, and that row can't win"
    with scenarios {
  expect_report(
    "pin-one-list.txt",
    "--worlds 1 --days 1 --viewers 1 --catalog 2 --uploads 1 --list-size 1 --pin 1 --pin-days 1",
  )
}

test "the sweep of a long list tries each tenth of it, and --slots" with scenarios {
  expect_report(
    "long-list.txt",
    "--worlds 2 --days 6 --viewers 12 --catalog 40 --uploads 2 --list-size 25 --slots 4 --newcomer-days 2 --drift 1",
  )
}

test "the budgets that are compared may go above a billion" with scenarios {
  expect_report(
    "budget-largest.txt",
    "--worlds 2 --days 6 --viewers 700 --catalog 5 --uploads 1 --list-size 3 --newcomer-days 3 --budget 1000000000",
  )
}

test "a late pin, a budget and --drop-weak work together" with scenarios {
  expect_report(
    "budget-drop-weak-and-pin.txt",
    "--worlds 3 --seed 2 --days 12 --viewers 60 --catalog 10 --uploads 2 --list-size 4 --slots 2 --newcomer-days 5 --budget 40 --drop-weak --pin 31 --pin-days 11",
  )
}

test "the advice says so when Thompson sampling beats every number of reserved slots"
    with scenarios {
  expect_report(
    "thompson-higher-still.txt",
    "--seed -10 --worlds 3 --days 24 --viewers 60 --catalog 30 --uploads 1 --list-size 4 --newcomer-days 14",
  )
}

// In these three, every list has all the videos, and their order doesn't matter, so every row is as
// satisfying.
test "when every row ties, the fewest slots win" with scenarios {
  expect_report(
    "tie-winner.txt",
    "--catalog 10 --uploads 0 --position-bias 0 --drift 0 --days 30 --seed 7",
  )
}

test "when every row ties, none is clearly worse" with scenarios {
  expect_report(
    "tie-close-calls.txt",
    "--catalog 10 --uploads 0 --position-bias 0 --drift 0 --days 7 --seed 6",
  )
}

test "when every row ties, the smallest budget wins" with scenarios {
  expect_report(
    "tie-budgets.txt",
    "--catalog 10 --uploads 0 --position-bias 0 --drift 0 --days 7 --budget 100 --seed 21",
  )
}

fn refusal(message: Str) -> CommandResult {
  CommandResult { exit_code: 2, stderr: "feedback-sandbox: {message} (see --help)\n" }
}

test "options that make no sense are refused" with scenarios {
  with_tool(() => {
    expect run_command("--days 0") == refusal("--days must be 1 to 1000000000")
    expect run_command("--uploads -1") == refusal("--uploads must be 0 to 1000000000")
    expect run_command("--drift 1.5") == refusal("--drift: has to be from 0 to 1")
    expect run_command("--position-bias -1") == refusal("--position-bias: can't be negative")
    for budget in ["-1", "1000000001"] {
      expect run_command("--budget {budget}") == refusal("--budget must be 0 to 1000000000")
    }

    expect run_command("--slots 11") == refusal("--slots is above --list-size")
    expect run_command("--catalog 9")
      == refusal("--list-size is above --catalog, so a list can't be filled")
  })
}

test "a pin has to name one of a world's videos, and --pin-days needs a pin" with scenarios {
  with_tool(() => {
    expect run_command("--catalog 15 --uploads 2 --days 12 --pin 40")
      == refusal("--pin is above the number of videos, which is --catalog plus --uploads × --days")
    expect run_command("--pin 0") == refusal("--pin: videos are numbered from 1")
    for days in [0, 3, 14] {
      expect run_command("--pin-days {days}") == refusal("--pin-days needs --pin")
    }

    for days in [-1, 1_000_000_001] {
      expect run_command("--pin 1 --pin-days {days}")
        == refusal("--pin-days must be 0 to 1000000000")
    }
  })
}

test "a pin that would end before its video's upload is refused" with scenarios {
  with_tool(() => {
    expect run_command("--pin 274")
      == refusal("video #274 isn't uploaded until day 25, so --pin-days has to reach that day")
  })
}

test "even the largest world's last video can be pinned" {
  most = 1_000_000_000
  options = Options {
    slots: none,
    catalog: most,
    uploads: most,
    days: most,
    pin: most + most * most,
  }

  expect options.plan().rules.pin == Pin { video: 1_000_000_000_999_999_999, last_day: 14 }
}

test "each option reaches the plan" {
  options = Options {
    worlds: 1,
    seed: 2,
    days: 3,
    viewers: 4,
    catalog: 50,
    uploads: 6,
    list_size: 17,
    slots: 8,
    newcomer_days: 9,
    budget: 10,
    drop_weak: true,
    pin: 12,
    pin_days: 13,
    position_bias: 0.5,
    drift: 0.25,
  }

  expect options.plan() == Plan {
    worlds: 1,
    seed: 2,
    shape: Shape { days: 3, viewers: 4, catalog: 50, uploads: 6 },
    rules: Rules {
      list_size: 17,
      newcomer_days: 9,
      budget: 10,
      drops_weak: true,
      pin: Pin { video: 11, last_day: 13 },
    },
    behavior: Behavior { position_bias: 0.5, drift: 0.25 },
    slots: 8,
  }
}

// Returns the options that ask for a little study.
fn options_for(drawn: Little) -> Options {
  plan = drawn.plan()
  Options {
    worlds: drawn.worlds,
    seed: drawn.seed,
    days: drawn.days,
    viewers: drawn.viewers,
    catalog: Positive(plan.shape.catalog),
    uploads: drawn.uploads,
    list_size: drawn.list_size,
    slots: Count(plan.slots),
    newcomer_days: drawn.newcomer_days,
  }
}

test "odd little worlds get a whole report, with no broken figures" (
  drawn: Little,
  budget: Count?,
  drop_weak: Bool,
  pin: (Size, Count)?,
  position_bias: Exponent,
  drift: Fraction,
) {
  sized = drawn.at_most(5)
  options = Options {
    ..options_for(sized),
    budget,
    drop_weak,
    pin: pin.map(((choice, _)) => VideoNumber(sized.video(choice) + 1)),
    pin_days: pin.map(((_, last_day)) => last_day),
    position_bias,
    drift,
  }

  output = report.text(study.run(options.plan()))
  expect output.contains("satisfaction was highest with")
  expect not output.lower_ascii().contains("nan") and not output.lower_ascii().contains("inf")
}

test "a pin's heading starts on the first day that it's online, or the pin is refused" (
  catalog: Few,
  uploads: FewOrNone,
  days: Few,
  choice: Size,
  last_day: Few,
) with scenarios {
  shape = Shape { viewers: 1, catalog, uploads, days }
  world = worlds.invent(shape, 1, 1)
  video = choice % world.videos.size
  upload_day = world.videos[video].uploaded_on
  first_day = List.filled_by(last_day, at => at + 1).first_where(day => day >= upload_day)
  options = "--worlds 1 --viewers 1 --list-size 1 --catalog {catalog} --uploads {uploads}"
    + " --days {days} --pin {video + 1}"
  with_tool(() => {
    expect run_command("{options} --pin-days 0").stdout.contains(" first through day 0\n")

    printed = run_command("{options} --pin-days {last_day}")
    match first_day {
      none => {
        expect printed.exit_code == 2 and printed.stdout == ""
        expect printed.stderr.contains(" day {upload_day},")
          and printed.stderr.contains("--pin-days")
      }
      some(1) => expect printed.stdout.contains(" first through day {last_day}\n")
      some(day) => expect printed.stdout.contains(" first from day {day} through day {last_day}\n")
    }
  })
}

// Reads a command line from a report, as a person would.
fn arguments_in(printed: Str) -> List<Text> {
  // Each option's value is the word that ends where these words first appear.
  endings: List<(Str, Str)> = [
    ("--worlds", " world"),
    ("--days", " day"),
    ("--viewers", " viewer"),
    ("--catalog", " video"),
    ("--uploads", " upload"),
    ("--slots", " reserved slot"),
  ]

  // For the others, it's the word that follows.
  beginnings: List<(Str, Str)> = [
    ("--seed", "from seed "),
    ("--list-size", "lists of "),
    ("--newcomer-days", "in its first "),
    ("--position-bias", "Position bias "),
    ("--drift", "drift "),
    ("--budget", "budget is "),
    ("--pin", "Video #"),
    ("--pin-days", "through day "),
  ]

  // The heading's line about a budget speaks of reserved slots without counting them.
  counts = printed.replace(" in the reserved slots", "")
  var arguments = List<Text>()
  for (option, ending) in endings {
    if counts.cut_text(ending) is (before, some(_)) and before.words().last() is some(value) {
      arguments.append([copy option, value.replace(",", "")])
    }
  }

  for (option, beginning) in beginnings {
    if printed.cut_text(beginning) is (_, some(after)) and after.words().first() is some(value) {
      arguments.append([copy option, value.replace(",", "")])
    }
  }

  if printed.contains("Weak newcomers are dropped") { arguments.push("--drop-weak") }
  arguments
}

// All the options are drawn, so one that's added later has to be in the report too. Only those
// that decide how long a run takes, or have to fit within those, are replaced.
test "the options can be read from a report, and give that report again" (
  drawn: Options,
  size: Little,
) {
  sized = size.at_most(5)
  small_run = options_for(sized)
  options = Options {
    ..drawn,
    worlds: small_run.worlds,
    days: small_run.days,
    viewers: small_run.viewers,
    catalog: small_run.catalog,
    uploads: small_run.uploads,
    list_size: small_run.list_size,
    slots: if drawn.slots is none { none } else { small_run.slots },
    pin: drawn.pin.map(number => VideoNumber(sized.video(number) + 1)),
  }

  printed = report.text(study.run(options.plan()))
  arguments = arguments_in(printed)
  recovered = cli.parse<Options>("feedback-sandbox", arguments.map(argument => argument[..]))
  expect recovered.plan() == options.plan()
  expect report.text(study.run(recovered.plan())) == printed
}
