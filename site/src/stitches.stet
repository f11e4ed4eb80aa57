// An accent is knitted in the yarn that the drawing didn't ask for. A stitch can only choose
// between its band's two yarns, so there's no way to write down a row with three.
pub data Stitch { is_motif: Bool, is_accent: Bool = false }

// A row lists its stitches in the order that they're knitted, which is from right to left.
pub type Row = List<Stitch>

pub fn Stitch.takes_motif_yarn(self) -> Bool { @is_motif != @is_accent }

// A row that's all in one yarn doesn't carry the other, so it has no floats.
pub fn is_stranded(row: [Stitch]) -> Bool {
  row.any(stitch => stitch.takes_motif_yarn()) and row.any(stitch => not stitch.takes_motif_yarn())
}

// The claims about floats let off any row that isn't stranded, so this says just which those are.
pub proof fn stranded_means_two_yarns(row: [Stitch]) {
  claim is_stranded(row)
    == any stitch in row { stitch.takes_motif_yarn() != row[0].takes_motif_yarn() }
}

pub fn is_rectangle(rows: [Row]) -> Bool { rows.all(row => row.size == rows[0].size) }

// A drawing is a repeat before any accents have been added.
pub fn is_drawing(rows: [Row]) -> Bool {
  is_rectangle(rows) and rows.all(row => row.all(stitch => not stitch.is_accent))
}

pub fn without_accents(rows: [Row]) -> List<Row> {
  rows.map(row => row.map(stitch => Stitch { is_motif: stitch.is_motif }))
}

// A band that begins and ends with a round in one yarn has no float that runs on into the next.
pub spec fn has_plain_edges(rows: [Row]) -> Bool {
  rows.size >= 2 and not is_stranded(rows[0]) and not is_stranded(rows[rows.size - 1])
}
