// Turns a design into stitches. Everything that the page draws or counts comes from here.
import colors { Color }
import ./design { Band, Design }
import ./fabric { Fabric }
import ./knitting
import ./stitches { Stitch, has_plain_edges }
import ./valley { Look }
import ./yarns { Letter }

// Bands and rounds are both numbered from 1, at the bottom.
pub data KnitBand {
  key id: Int,
  number: Int,
  first_round: Int,
  look: Look,
  is_locked: Bool,
  motif_color: Color,
  background_color: Color,
  fabric: Fabric,
}

pub fn knit_bands(design: Design) -> List<KnitBand> {
  claim result.size == design.bands.size
  claim every band in result {
    band.fabric.stitch_count == design.stitch_count and band.fabric.limit == design.limit
  }

  claim every band in result { has_plain_edges(band.fabric.rows) }

  var knitted = List<KnitBand>()
  for index, band in design.bands {
    knitted.push(knit_band(design, band, index + 1, count_rounds(knitted) + 1))
  }

  knitted
}

fn knit_band(design: Design, band: Band, number: Int, first_round: Int) -> KnitBand {
  look = band.look
  KnitBand {
    id: band.id,
    number,
    first_round,
    look,
    is_locked: band.is_locked,
    motif_color: design.basket[look.yarns.motif].color,
    background_color: design.basket[look.yarns.background].color,
    fabric: knitting.knit(look.motif, look.shape(), design.stitch_count, design.limit),
  }
}

pub fn count_rounds(bands: [KnitBand]) -> Int { bands.sum(band => band.fabric.rows.size) }

// Whatever the stitch, it's in one of two yarns. So no row uses more than two colors.
pub fn KnitBand.yarn_for(self, stitch: Stitch) -> Letter {
  claim result == @look.yarns.motif or result == @look.yarns.background

  if stitch.takes_motif_yarn() { @look.yarns.motif } else { @look.yarns.background }
}

// The yarn that the band begins with. The bottom band's is used to cast on, and for the fringe.
pub fn KnitBand.first_yarn(self) -> Letter { @yarn_for(@fabric.stitch(0, 0)) }
