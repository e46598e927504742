// Little studies for tests to draw, which are small enough for the plain model to play.
import ./rankers { Rules }
import ./simulation { Behavior }
import ./study { Plan }
import ./worlds { Shape, World }

pub type Few = Int where 1 <= it <= 7
pub type FewOrNone = Int where 0 <= it <= 7
pub type Budget = Int where 0 <= it <= 12

// These go higher, so that some launches have enough clicks and videos for luck to matter.
pub type Audience = Int where 1 <= it <= 35
pub type SpareVideos = Int where 0 <= it <= 21

// Any values of these fields make a study that the command line could ask for.
pub data Little {
  seed: Int,
  worlds: Few,
  viewers: Audience,
  list_size: Few,
  spare_videos: SpareVideos,  // those in the catalog beyond one full list
  uploads: FewOrNone,
  days: Few,
  newcomer_days: Few,
  slots_choice: FewOrNone,
}

// Returns a study with no count above `most`. A slow test is tried on fewer draws, so one that
// plays many runs has to shrink them, or it would miss rare cases such as a tie or a spent budget.
pub fn Little.at_most(self, most: Few) -> Little {
  Little {
    ..self,
    worlds: wrap(@worlds, 1, most),
    viewers: wrap(@viewers, 1, most),
    list_size: wrap(@list_size, 1, most),
    spare_videos: wrap(@spare_videos, 0, most),
    uploads: wrap(@uploads, 0, most),
    days: wrap(@days, 1, most),
    newcomer_days: wrap(@newcomer_days, 1, most),
  }
}

// Leaves a count alone if it's from `least` to `most`, and starts again at `least` above that.
fn wrap(count: Int, least: Int, most: Int) -> Int { least + (count - least) % (most - least + 1) }

pub fn Little.shape(self) -> Shape {
  Shape { viewers: @viewers, catalog: @list_size + @spare_videos, uploads: @uploads, days: @days }
}

// The first of its worlds.
pub fn Little.world(self) -> World { worlds.invent(@shape(), @seed, 1) }

// These have no budget or pin, and drop nobody, so a test adds what it's about.
pub fn Little.rules(self) -> Rules {
  Rules { list_size: @list_size, newcomer_days: @newcomer_days }
}

pub fn Little.plan(self) -> Plan {
  Plan {
    worlds: @worlds,
    seed: @seed,
    shape: @shape(),
    rules: @rules(),
    behavior: Behavior { position_bias: 1.0, drift: 0.01 },
    slots: wrap(@slots_choice, 0, @list_size),
  }
}

// Turns any drawn number into one of its videos, which may be a later upload.
pub fn Little.video(self, choice: Int) -> Int { choice % (@shape().catalog + @uploads * @days) }
