import ./yarns { Colorway }

fn motifs_grown(seed: Str, colorway: Colorway = :dale) -> List<Motif> {
  grow(seed, 17, colorway.basket()).map(look => look.motif)
}

test "another seed grows another valley" {
  expect motifs_grown("Eskdale") != motifs_grown("Wasdale")
}

test "a seed has the same landscape in any colors" (seed: Text, colorway: Colorway) {
  expect motifs_grown(seed, colorway)
    == motifs_grown(" {seed} ")
    == motifs_grown("\u{a0}{seed}\u{3000}")
}

test "every valley starts at the water, and has sheep, firs and hills" (seed: Text) {
  found = motifs_grown(seed)
  expect found[0] == :water and found.has(:sheep) and found.has(:firs) and found.has(:hills)
  if found.find(:stars) is some(at) { expect at == 16 }
}

test "a valley can be of any length" {
  count = each(1..=45)
  expect grow("", count, Colorway.folk.basket()).size == count
}

test "nothing that stands on the ground is above the clouds" (seed: Text) {
  found = motifs_grown(seed)
  sky = found.find(:clouds) else return
  expect not found[sky..].any(motif => motif.is_grounded or motif == :sheep)
}
