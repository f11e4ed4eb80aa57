// Designs for tests to start from.
import ../design { Design }
import ../gauge { Density, OwnGauge }
import ../valley { Look }
import ../yarns { Colorway, Pair, Yarn, hex }

// Nothing here is as a new design has it, so anything that's reset will show. Its five bands have
// the ids 13, 14, 15, 12 and 16, and the third is locked.
pub fn unusual_design() -> Design {
  var unusual = Design("Wasdale")
  for id in 0..12 { unusual.remove_band(id) }

  unusual.move_band(12, 3)
  unusual.use_basket(Colorway.nordic.basket())
  unusual.edit_yarn(:b, Yarn { name: "Gran's \"best\" blå", color: hex("#123456"), amount: 12 })
  unusual.edit_yarn(:e, Yarn { ..unusual.basket[:e], amount: 300 })
  unusual.restyle(15, Look { motif: :sheep, way: 2, yarns: Pair { motif: :a, background: :b } })
  unusual.toggle_lock(15)
  unusual.set_stitch_count(43)
  unusual.set_limit(5)
  unusual.set_weight(:aran)
  unusual.set_own_gauge(OwnGauge {
    stitches: Density.read("18.5"),
    rounds: Density.read("21"),
    ball_meters: 90,
  })

  unusual.set_length(70)
  unusual
}
