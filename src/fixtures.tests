// Hand-made runs, for the tests of what's measured.
import ./rankers { Policy, Rules }
import ./simulation { Behavior, Run }
import ./worlds { Shape, Video }

// Runs lists of 2 for 400 viewers with fixed tastes. Each video is an appeal and a day of upload.
pub fn run_with(policy: Policy, days: Size, videos: [(F64, Size)]) -> Run {
  var world = worlds.invent(Shape { viewers: 400, catalog: 0, uploads: 0, days }, 1, 1)
  for (appeal, uploaded_on) in videos { world.videos.push(Video { appeal, topic: 0, uploaded_on }) }
  rules = Rules { list_size: 2, newcomer_days: 2 }
  simulation.run(world, policy, rules, Behavior { position_bias: 1.0, drift: 0.0 })
}
