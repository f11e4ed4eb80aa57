// The changes that a knitter makes to one band of a design.
part of design

// Far more than any scarf has. It keeps a design from a stranger's link from freezing the page.
pub const most_bands = 60

pub fn Design.toggle_lock(edit self, id: Int) {
  at = @position_of(id) else return
  @bands[at].is_locked = not @bands[at].is_locked
}

pub fn Design.restyle(edit self, id: Int, look: Look) {
  claim keeps_locked(self, old self)

  at = @position_of(id) else return
  if not @bands[at].is_locked and look.yarns.is_in(@basket) { @bands[at].look = look }
}

// `luck` is a random number, which decides what the band becomes.
pub fn Design.reroll(edit self, id: Int, luck: Int) {
  claim keeps_locked(self, old self)

  at = @position_of(id) else return
  motif = @bands[at].look.motif
  @restyle(id, valley.another(motif, motif.zone == :border, @basket, @yarns_below(at), luck))
}

pub fn Design.add_band(edit self, luck: Int) {
  claim keeps_locked(self, old self)

  if @bands.size >= most_bands { return }
  var id = 0
  while @bands.any(band => band.id == id) { id += 1 }

  at = @bands.size
  look = valley.another(
    @bands[at - 1].look.motif,
    valley.is_border_at(at),
    @basket,
    @yarns_below(at),
    luck,
  )
  @bands.push(Band { id, look })
}

pub fn Design.remove_band(edit self, id: Int) {
  claim every band in old @bands {
    if band.is_locked or band.id != id { @bands.has(band) }
  }

  at = @position_of(id) else return
  if not @bands[at].is_locked and @bands.size > 1 { _ = @bands.remove(at) }
}

pub fn Design.move_band(edit self, id: Int, to: Int) {
  claim is_permutation(@bands, old @bands)

  at = @position_of(id) else return
  if not 0 <= to < @bands.size { return }
  band = @bands.remove(at)
  @bands.insert(to, band)
}

fn Design.position_of(self, id: Int) -> Int? { @bands.find_where(band => band.id == id) }

fn Design.yarns_below(self, at: Int) -> List<Pair> { @bands[..at].map(band => band.look.yarns) }
