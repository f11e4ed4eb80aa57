// Proves what turning a band does to the whole scarf. None of this file is compiled.
import ./design { Design }
import ./scarf { knit_bands }

// Turning a band changes no other band's stitches, and turning it back restores its own.
pub proof fn turning_is_harmless(design: Design, id: Int) {
  spec once = after_turning(design, id)
  spec twice = after_turning(once, id)
  claim if knit_bands(design) returns before
      and knit_bands(once) returns turned
      and knit_bands(twice) returns back {
    every at, band in before {
      identical(back[at].fabric, band.fabric)
        and if band.id != id or band.is_locked { identical(turned[at].fabric, band.fabric) }
    }
  }
}

spec fn after_turning(design: Design, id: Int) -> Design {
  var edited = copy design
  edited.toggle_turn(id)
  edited
}
