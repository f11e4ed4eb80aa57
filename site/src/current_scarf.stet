// The scarf that the workbench's design makes, with the figures that the views show of it.
import ./estimate { estimate_yarns }
import ./scarf
import ./workbench

pub live bands = scarf.knit_bands(workbench.current)

pub live title = if workbench.current.seed.is_blank() {
  "A nameless valley"
} else {
  "{workbench.current.seed.trim()}"
}

// The rounds in one half of the scarf.
pub live rounds = scarf.count_rounds(@bands)
pub live width_mm = workbench.current.gauge().flat_width_mm(workbench.current.stitch_count)
pub live length_mm = workbench.current.gauge().length_mm(@rounds)
pub live estimates = estimate_yarns(@bands, workbench.current.gauge(), workbench.current.basket)
