import cli
import io
import ./rankers { Pin, Rules }
import ./report
import ./simulation { Behavior }
import ./study { Plan }
import ./viewers { Fraction }
import ./worlds { Shape }

// The upper bound is only there to keep the arithmetic in range. Time or memory runs out first.
type Count = Int where 0 <= it <= 1_000_000_000
type Positive = Int where 1 <= it <= 1_000_000_000
type VideoNumber = Int where it >= 1, "videos are numbered from 1"
type Exponent = F64 where 0.0 <= it <= F64.max_value(), "can't be negative"

const default_pin_days = 14

// Simulates viewers and a ranker shaping each other, and compares popularity ranking, Thompson
// sampling and reserved slots for newcomers.
data Options {
  worlds: Positive = 8,  // how many worlds to invent
  seed: Int = 1,  // decides the worlds and all their luck
  days: Positive = 120,  // days of ranked lists, after the launch day
  viewers: Positive = 400,  // viewers, who each get one list a day
  catalog: Positive = 200,  // videos that are online at the launch
  uploads: Count = 3,  // new videos each day
  list_size: Positive = 10,  // videos in a list
  slots: Count?,  // slots to reserve for newcomers (default: a fifth of the list, rounded up)
  newcomer_days: Positive = 14,  // how long a video is a newcomer
  // how many times a video may be drawn for a reserved slot, over all days (default: no limit);
  // the report then compares this budget with smaller and larger ones
  budget: Count? = none,
  // keep a newcomer out of the reserved slots on any day when its clicks are well short of what
  // the last click rate in a full list would have given it
  drop_weak: Bool = false,
  // show this video first in every list, numbered from 1 in upload order, and report whether it
  // stays on top; it isn't shown before its upload, or where newcomers take every slot, and a row
  // where they did is named and left out of the advice
  pin: VideoNumber? = none,
  // the last day of --pin, which can't be before that video's upload, or 0 to pin nothing
  // (default: 14)
  pin_days: Count? = none,
  position_bias: Exponent = 1.0,  // viewers look at slot n with a chance of 1 / n^this
  drift: Fraction = 0.005,        // how much of a viewer's interest each click moves to its topic
}
  where list_size <= catalog, "--list-size is above --catalog, so a list can't be filled",
    (slots else 0) <= list_size, "--slots is above --list-size",
    (pin else 0) <= catalog + uploads * days,
    "--pin is above the number of videos, which is --catalog plus --uploads × --days",
    pin_days is none or pin is not none, "--pin-days needs --pin"

Options is cli.Cli

fn Options.plan(self) -> Plan {
  Plan {
    worlds: @worlds,
    seed: @seed,
    shape: Shape { viewers: @viewers, catalog: @catalog, uploads: @uploads, days: @days },
    rules: Rules {
      list_size: @list_size,
      newcomer_days: @newcomer_days,
      budget: @budget,
      drops_weak: @drop_weak,
      pin: @pin.map(number => Pin { video: number - 1, last_day: @pin_days else default_pin_days }),
    },
    behavior: Behavior { position_bias: @position_bias, drift: @drift },
    slots: @slots else @list_size.ceil_div(5),
  }
}

fn read_plan() -> Plan {
  plan = cli.read<Options>("feedback-sandbox").plan()

  // This isn't a `where` of the options, whose message couldn't give the day.
  if plan.rules.pin is some(pin) {
    day = plan.upload_day(pin.video)
    if 1 <= pin.last_day < day {
      fail cli.invalid(
        "feedback-sandbox",
        "video #{pin.video + 1} isn't uploaded until day {day}, so --pin-days has to reach that day",
      )
    }
  }

  plan
}

fn main() -> u8 {
  // A pin that's reported on has begun by its last day, unless it's one of 0 days.
  claim before study.run(plan) {
    plan.rules.pin is not some(pin)
      or pin.last_day == 0
      or plan.upload_day(pin.video) <= pin.last_day
  }

  plan = read_plan() catch e { return cli.report(e) }
  io.write_stdout(report.text(study.run(plan))) catch e {
    return io.report(1, "feedback-sandbox: the report was lost: {e}")
  }

  0
}
