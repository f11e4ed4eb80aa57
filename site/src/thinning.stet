// Proposes which bands a valley should lose, so that it's thinned all the way up.
import ./design { Band }
import ./gauge { Target }
import ./valley { staples }

// How a choice of bands stands, part of the way up: its rounds, and its scenes since a border.
data Stage { rounds: Int, scenes: Int }

// The ids that are dropped on the way to a stage, and how much the valley suffers by that.
data Plan { dropped: List<Int>, harm: F64 }

// A new band is a last resort, but it's better than losing the valley's foot or its top.
const harm_of_a_new_band = 1_000.0
const harm_of_losing_an_end = 100_000.0

// Longer runs of scenes count as this, to keep the stages few.
const longest_run = 6

// Returns ids. It goes up the valley a band at a time, and keeps the best plan for every stage.
pub fn choose(bands: [Band], target: Target) -> List<Int> {
  heights = bands.map(band => band.look.rounds())

  // A valley starts as if a border were due.
  var plans = Map<Stage, Plan>()
  plans[Stage { rounds: 0, scenes: 2 }] = Plan { dropped: [], harm: 0.0 }
  for at, band in bands {
    // This is how high an evenly thinned valley would be by now.
    even = F64(heights[..=at].sum() * target.most) / F64(heights.sum())
    (missed, is_border) = (loss(bands, at), band.look.motif.is_border())
    var next = Map<Stage, Plan>()
    for stage, plan in plans {
      scenes = if is_border { 0 } else { min(stage.scenes + 1, longest_run) }
      if_kept = Stage { rounds: stage.rounds + heights[at], scenes }
      if if_kept.rounds <= target.most {
        harm = plan.harm + if is_border { harm_of_a_run(stage) } else { 0.0 }
        offer(edit next, if_kept, even, plan.dropped, harm)
      }

      if not band.is_locked {
        offer(edit next, stage, even, plan.dropped + [band.id], plan.harm + missed)
      }
    }

    plans = next
  }

  best = plans.keys().min_by(stage => {
    missing = max(target.least - stage.rounds, 0)
    plans[stage].harm + harm_of_a_run(stage) + harm_of_a_new_band * F64(missing)
  }) else panic("the locked bands aren't too long")

  plans[best].dropped
}

// Keeps a plan if it's the best yet for its stage. Drifting a small band from `even` does a harm
// of 1.
fn offer(edit plans: Map<Stage, Plan>, stage: Stage, even: F64, dropped: [Int], so_far: F64) {
  drift = (F64(stage.rounds) - even) / 8.0
  harm = so_far + drift * drift
  if harm < (plans.get(stage)?.harm else F64.infinity()) { plans[stage] = Plan { dropped, harm } }
}

// For a run of scenes that ends at this stage. A grown valley has two scenes between its borders,
// and never has none.
fn harm_of_a_run(stage: Stage) -> F64 {
  if stage.scenes == 0 { 20.0 } else { F64((stage.scenes - 2) * (stage.scenes - 2)) }
}

// A scene is only missed if there's none like it higher up.
fn loss(bands: [Band], at: Int) -> F64 {
  (motif, above) = (bands[at].look.motif, bands[at + 1..].map(band => band.look.motif))
  if at == 0 { return 2.0 * harm_of_losing_an_end }
  if motif.is_border() or above.has(motif) { return 0.0 }
  if above.all(other => other.is_border()) { return harm_of_losing_an_end }
  if motif == :stars { 30.0 } else if staples.has(motif) { 4.0 } else { 1.0 }
}
