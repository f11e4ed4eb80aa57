// How much of each yarn to buy.
import fields
import extra/data_table
import ../current_scarf
import ../estimate { spare_percent }
import ../workbench
import ../yarns { Letter }
import ./chart { Key }

data Line { yarn: Letter, stitches: Int, meters: Int, yards: Int, amount: Int?, balls: Int }
Line is fields.Fields

pub view Materials() {
  live design = workbench.current
  live own = @design.own_gauge
  live lines = current_scarf.estimates.map(it => {
    Line {
      yarn: it.letter,
      stitches: it.stitches,
      meters: it.meters,
      yards: it.yards(),
      amount: it.amount,
      balls: it.balls,
    }
  })

  live has_amounts = @lines.any(line => line.amount is not none)
  live columns =
    headings(@has_amounts).map(((field, label)) => data_table.column(field, label, sortable: false))
  live table = data_table.table(@lines, line => line.yarn.capital(), @columns)

  <data_table.Table
    table={@table}
    label="Yarn to buy"
    class="materials"
    class.with-amounts={@has_amounts}
    cards={false}
  >
    view cell(line, field) {
      if field == "stitches" {
        {line.stitches.with_commas()}
      } else if field == "amount" {
        if line.amount is some(meters) { "{meters}" } else { "–" }
      } else if field != "yarn" {
        {@table.cell_text(line, field)}
      } else {
        <Key letter={line.yarn} color={@design.basket[line.yarn].color}/>
      }
    }
  </data_table.Table>
  <p class="muted">
    <small>
      "These are estimates for both halves and the fringe, with {spare_percent}% to spare. "
      if @own.ball_meters is some(meters) {
        "Your ball is {meters.with_commas()} m."
      } else {
        "A ball is 50 g and {@design.weight.ball_meters} m."
      }
      if @own.stitches is none or @own.rounds is none { " Knit a swatch before you buy." }
    </small>
  </p>
}

fn headings(has_amounts: Bool) -> List<(Text, Text)> {
  if has_amounts {
    [
      ("yarn", "Yarn"), ("stitches", "Stitches"), ("meters", "Meters needed"),
      ("yards", "Yards needed"), ("amount", "Meters you have"), ("balls", "Balls to buy"),
    ]
  } else {
    [
      ("yarn", "Yarn"), ("stitches", "Stitches"), ("meters", "Meters"), ("yards", "Yards"),
      ("balls", "Balls"),
    ]
  }
}
