// Turns a design into stitches. Everything that the page draws or counts comes from here.
import colors { Color }
import palette
import ./coloring { clear_contrast }
import ./design { Band, Design }
import ./fabric { Fabric }
import ./knitting { drawing, is_knitted_from, knit, knit_turned, spares_drawing }
import ./stitches { Stitch, has_plain_edges }
import ./turning { mirrored }
import ./valley { Look }
import ./yarns { Basket, Letter }

// Bands and rounds are both numbered from 1, at the bottom.
pub data KnitBand {
  key id: Int,
  number: Int,
  first_round: Int,
  look: Look,
  is_locked: Bool,
  is_turned: Bool,
  motif_color: Color,
  background_color: Color,
  fabric: Fabric,
}

pub fn knit_bands(design: Design) -> List<KnitBand> {
  claim result.size == design.bands.size
  claim every band in result {
    band.fabric.stitch_count == design.stitch_count and band.fabric.limit == design.limit
  }

  claim every band in result { has_plain_edges(band.fabric.rows) }
  claim every at, band in result { is_as_designed(band, design.bands[at], design.basket) }
  claim every band in result { shows_its_motif(band) }
  claim every band in result { band.fabric.rows.size == band.look.rounds() }
  claim every band in result {
    (motif, shape) = (band.look.motif, band.look.shape())
    if band.is_turned {
      identical(band.fabric, knit_turned(motif, shape, design.stitch_count, design.limit))
    } else {
      identical(band.fabric, knit(motif, shape, design.stitch_count, design.limit))
    }
  }

  claim every at, band in result {
    band.number == at + 1
      and band.first_round == 1 + result[..at].sum(below => below.fabric.rows.size)
  }

  var knitted = List<KnitBand>()
  for index, band in design.bands {
    knitted.push(knit_band(design, band, index + 1, count_rounds(knitted) + 1))
  }

  knitted
}

// It has the motif and the yarns that she chose, in the colors that her basket gives them.
pub spec fn is_as_designed(band: KnitBand, chosen: Band, basket: Basket) -> Bool {
  band.id == chosen.id
    and band.look == chosen.look
    and band.is_locked == chosen.is_locked
    and band.is_turned == chosen.is_turned
    and band.motif_color == basket[chosen.look.yarns.motif].color
    and band.background_color == basket[chosen.look.yarns.background].color
}

// A turned band keeps the accents in its background, even one that only the old join needed.
pub spec fn shows_its_motif(band: KnitBand) -> Bool {
  drawn = drawing(band.look.motif, band.look.shape(), band.fabric.stitch_count)
  spares_drawing(band.fabric, if band.is_turned { mirrored(drawn) } else { drawn })
    and (band.is_turned or is_knitted_from(band.fabric, drawn))
}

fn knit_band(design: Design, band: Band, number: Int, first_round: Int) -> KnitBand {
  look = band.look
  fabric = if band.is_turned {
    knit_turned(look.motif, look.shape(), design.stitch_count, design.limit)
  } else {
    knit(look.motif, look.shape(), design.stitch_count, design.limit)
  }

  KnitBand {
    id: band.id,
    number,
    first_round,
    look,
    is_locked: band.is_locked,
    is_turned: band.is_turned,
    motif_color: design.basket[look.yarns.motif].color,
    background_color: design.basket[look.yarns.background].color,
    fabric,
  }
}

pub fn count_rounds(bands: [KnitBand]) -> Int { bands.sum(band => band.fabric.rows.size) }

// Whatever the stitch, it's in one of two yarns. So no row uses more than two colors.
pub fn KnitBand.yarn_for(self, stitch: Stitch) -> Letter {
  claim result == @look.yarns.motif or result == @look.yarns.background

  // It's in the yarn that the drawing asks for, unless it's an accent.
  spec as_drawn = if stitch.is_motif { @look.yarns.motif } else { @look.yarns.background }
  claim (result != as_drawn) == stitch.is_accent

  if stitch.takes_motif_yarn() { @look.yarns.motif } else { @look.yarns.background }
}

pub fn KnitBand.has_low_contrast(self) -> Bool {
  palette.contrast(@motif_color, @background_color) < clear_contrast
}

// The yarn that the band begins with. The bottom band's is used to cast on, and for the fringe.
pub fn KnitBand.first_yarn(self) -> Letter { @yarn_for(@fabric.stitch(0, 0)) }

// The yarn that the band ends with. The top band's is used to graft the halves.
pub fn KnitBand.last_yarn(self) -> Letter { @yarn_for(@fabric.stitch(@fabric.rows.size - 1, -1)) }

// The yarns to cut after the band at this position, or they'd hang inside the tube as long floats.
pub fn yarns_to_cut(bands: [KnitBand], at: Int) -> List<Letter> {
  Letter.all.filter(letter => {
    is_needed_next = at + 1 < bands.size and bands[at + 1].look.yarns.has(letter)
    bands[at].look.yarns.has(letter) and not is_needed_next
  })
}
