// The changes that a knitter makes to one band of a design.
part of design

// Far more than any scarf has. It keeps a design from a stranger's link from freezing the page.
pub const most_bands = 60

pub fn Design.toggle_lock(edit self, id: Int) {
  claim changes_only(id, @bands, old @bands)
  claim every at, band in old @bands {
    if band.id == id { @bands[at] == Band { ..band, is_locked: not band.is_locked } }
  }

  at = @position_of(id) else return
  @bands[at].is_locked = not @bands[at].is_locked
}

pub fn Design.toggle_turn(edit self, id: Int) {
  claim changes_only(id, @bands, old @bands)
  claim every at, band in old @bands {
    if band.id == id and not band.is_locked {
      @bands[at] == Band { ..band, is_turned: not band.is_turned }
    }
  }

  at = @position_of(id) else return
  if not @bands[at].is_locked { @bands[at].is_turned = not @bands[at].is_turned }
}

pub fn Design.restyle(edit self, id: Int, look: Look) {
  claim changes_only(id, @bands, old @bands)
  claim every at, band in old @bands {
    if band.id == id and not band.is_locked and look.yarns.is_in(@basket) {
      @bands[at]
        == Band { ..band, look, is_turned: band.is_turned and look.motif == band.look.motif }
    }
  }

  at = @position_of(id) else return
  if @bands[at].is_locked or not look.yarns.is_in(@basket) { return }
  if look.motif != @bands[at].look.motif { @bands[at].is_turned = false }
  @bands[at].look = look
}

// `luck` is a random number, which decides what the band becomes.
pub fn Design.reroll(edit self, id: Int, luck: Int) {
  claim changes_only(id, @bands, old @bands)
  claim every at, band in old @bands {
    if band.id == id and not band.is_locked {
      @bands[at].look.motif != band.look.motif and not @bands[at].is_locked
    }
  }

  at = @position_of(id) else return
  motif = @bands[at].look.motif
  @restyle(id, valley.another(motif, motif.is_border(), @basket, @yarns_below(at), luck))
}

pub fn Design.add_band(edit self, luck: Int) {
  claim @bands.size == min(old @bands.size + 1, 60) and (old @bands).is_prefix_of(@bands)
  claim every at in old @bands.size..@bands.size { not @bands[at].is_locked }

  if @bands.size >= most_bands { return }
  var id = 0
  while @bands.any(band => band.id == id) { id += 1 }

  at = @bands.size
  look = valley.another(
    @bands[at - 1].look.motif,
    valley.is_border_at(at),
    @basket,
    @yarns_below(at),
    luck,
  )
  @bands.push(Band { id, look })
}

pub fn Design.remove_band(edit self, id: Int) {
  claim every band in old @bands {
    if band.is_locked or band.id != id { @bands.has(band) }
  }

  claim every at, band in old @bands {
    if band.id == id {
      @bands
        == if band.is_locked or old @bands.size == 1 {
          old @bands
        } else {
          (old @bands).without(at)
        }
    }
  }

  at = @position_of(id) else return
  if not @bands[at].is_locked and @bands.size > 1 { _ = @bands.remove(at) }
}

pub fn Design.move_band(edit self, id: Int, to: Int) {
  claim is_permutation(@bands, old @bands)

  // The band ends up where she put it, and the rest keep their order.
  claim every at, band in old @bands {
    if band.id == id and 0 <= to < @bands.size {
      @bands[to] == band and @bands.without(to) == (old @bands).without(at)
    }
  }

  at = @position_of(id) else return
  if not 0 <= to < @bands.size { return }
  band = @bands.remove(at)
  @bands.insert(to, band)
}

// Every band is where it was, and all but the one with this id are untouched.
spec fn changes_only(id: Int, after: [Band], before: [Band]) -> Bool {
  after.size == before.size and every at, band in before {
    if band.id == id { after[at].id == id } else { after[at] == band }
  }
}

fn Design.position_of(self, id: Int) -> Int? { @bands.find_where(band => band.id == id) }

fn Design.yarns_below(self, at: Int) -> List<Pair> { @bands[..at].map(band => band.look.yarns) }
