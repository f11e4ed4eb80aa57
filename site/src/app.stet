import widgets/tooltips
import ./views/band_list { BandList }
import ./views/settings { SeedSettings, TubeSettings }
import ./views/swatch { WoolTexture }

view Page() {
  <div class="page">
    <header class="masthead">
      <hgroup>
        <h1>"A Valley to Knit"</h1>
        <p>"Grow a landscape, lock the bands you like, and print a chart for a tubular scarf."</p>
      </hgroup>
    </header>
    <aside class="controls" aria-label="Settings"><SeedSettings/><TubeSettings/></aside>
    <main><BandList/></main>
    <WoolTexture/>
    <tooltips.Tooltips/>
  </div>
}
