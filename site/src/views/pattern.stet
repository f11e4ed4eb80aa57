// The pattern, as it's printed.
import ../workbench
import ./chart { Chart }

pub view Pattern() {
  var is_plain = false
  var is_written = false

  <div class="options screen-only">
    <label><input type="checkbox" role="switch" checked={edit @is_plain}/>"Black and white"</label>
    <label>
      <input type="checkbox" role="switch" checked={edit @is_written}/>"Rounds in words"
    </label>
  </div>
  <article class="pattern">
    <h3>"Charts"</h3>
    <p>
      "Read every round from right to left, and from the bottom up. A ring marks an accent: knit it in the color of its square, like any other stitch."
    </p>
    <div class="charts">
      for band in workbench.bands {
        <Chart band={band} is_plain={@is_plain} is_written={@is_written}/>
      }
    </div>
  </article>
}
