// Proves what turning a band does to the whole scarf. Nothing calls this.
import ./design { Design }
import ./scarf { knit_bands }

// Turning a band changes no other band's stitches, and turning it back restores its own.
pub fn turning_is_harmless(design: Design, id: Int) -> ProofOnly<Bool> {
  claim result

  var once = copy design
  once.toggle_turn(id)
  var twice = copy once
  twice.toggle_turn(id)
  (before, turned, back) = (knit_bands(design), knit_bands(once), knit_bands(twice))
  proof_only(
    every at,
    band in before {
      identical(back[at].fabric, band.fabric)
        and if band.id != id or band.is_locked { identical(turned[at].fabric, band.fabric) }
    },
  )
}
