// Designs for tests to start from.
import ../design { Design }
import ../gauge { Density, OwnGauge }
import ../valley { Look }
import ../yarns { Colorway, Pair, Yarn, hex }

// The valley that this seed grows, cut down to the bands with these ids. Ids count up from 0.
pub fn only_bands(seed: Str, ids: [Int]) -> Design {
  var design = Design(seed)
  for id in 0..17 {
    if not ids.has(id) { design.remove_band(id) }
  }

  design
}

pub fn lowest_bands(seed: Str, count: Size) -> Design {
  only_bands(seed, List.filled_by(count, id => id))
}

// Nothing here is as a new design has it, so anything that's reset will show. Its five bands have
// the ids 13, 14, 15, 12 and 16, and the third is locked.
pub fn unusual_design() -> Design {
  var unusual = only_bands("Wasdale", [12, 13, 14, 15, 16])
  unusual.move_band(12, 3)
  unusual.use_basket(Colorway.nordic.basket())
  unusual.edit_yarn(:b, Yarn { name: "Gran's \"best\" blå", color: hex("#123456"), amount: 12 })
  unusual.edit_yarn(:e, Yarn { ..unusual.basket[:e], amount: 300 })
  unusual.restyle(15, Look { motif: :sheep, style: 2, yarns: Pair { motif: :a, background: :b } })
  unusual.toggle_lock(15)
  unusual.set_stitch_count(43)
  unusual.set_limit(5)
  unusual.set_weight(:aran)
  unusual.set_own_gauge(OwnGauge {
    stitches: Density.read("18.5"),
    rounds: Density.read("21"),
    ball_meters: 90,
  })

  unusual.set_length(70)
  unusual
}

// Sixty bands of five rounds each, of which the first `locked` are locked.
pub fn sixty_paths(locked: Int) -> Design {
  var design = Design("Eskdale")
  for luck in 17..60 { design.add_band(luck) }

  for id in 0..60 {
    design.restyle(id, Look { ..design.bands[id].look, motif: :path })
    if id < locked { design.toggle_lock(id) }
  }

  design
}
