// How much of each yarn to buy.
import fields
import extra/data_table
import ../estimate { estimate_yarns, spare_percent }
import ../workbench
import ../yarns { Letter }
import ./chart { Key }

data Line { yarn: Letter, stitches: Int, meters: Int, yards: Int, balls: Int }
Line is fields.Fields

pub view Materials() {
  live design = workbench.current
  live own = @design.own_gauge
  live lines = estimate_yarns(workbench.bands, @design.gauge()).map(it => {
    Line {
      yarn: it.letter,
      stitches: it.stitches,
      meters: it.meters,
      yards: it.yards(),
      balls: it.balls,
    }
  })

  live columns = [
    ("yarn", "Yarn"), ("stitches", "Stitches"), ("meters", "Meters"), ("yards", "Yards"),
    ("balls", "Balls"),
  ].map(((field, label)) => data_table.column(field, label, sortable: false))
  live table = data_table.table(@lines, line => line.yarn.capital(), @columns)

  <data_table.Table table={@table} label="Yarn to buy" class="materials" cards={false}>
    view cell(line, field) {
      if field == "stitches" {
        {line.stitches.with_commas()}
      } else if field != "yarn" {
        {@table.cell_text(line, field)}
      } else {
        <Key letter={line.yarn} color={@design.basket[line.yarn].color}/>
      }
    }
  </data_table.Table>
  <p class="muted">
    <small>
      "These are estimates for both halves and the fringe, with {spare_percent}% to spare. "
      if @own.ball_meters is some(meters) {
        "Your ball is {meters.with_commas()} m."
      } else {
        "A ball is 50 g and {@design.weight.ball_meters} m."
      }
      if @own.stitches is none or @own.rounds is none { " Knit a swatch before you buy." }
    </small>
  </p>
}
