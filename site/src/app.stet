import widgets/tabs
import widgets/toasts
import widgets/tooltips
import ./views/band_list { BandList }
import ./views/basket { BasketSettings }
import ./views/inside { Inside }
import ./views/settings { SeedSettings, TubeSettings }
import ./views/swatch { WoolTexture }

table Tab | label: Str {
  bands   | "Bands"
  floats  | "Floats"
}

var open_view = Tab.bands

view Page() {
  <div class="page">
    <header class="masthead">
      <hgroup>
        <h1>"A Valley to Knit"</h1>
        <p>"Grow a landscape, lock the bands you like, and print a chart for a tubular scarf."</p>
      </hgroup>
    </header>
    <aside class="controls" aria-label="Settings">
      <SeedSettings/><TubeSettings/><BasketSettings/>
    </aside>
    <Worktable/>
    <WoolTexture/>
    <tooltips.Tooltips/>
    <toasts.ToastList/>
  </div>
}

view Worktable() {
  <main>
    <tabs.Tabs
      id="views"
      aria-label="Views"
      items={Tab.all}
      selected={@open_view}
      on.select={@open_view = value}
    >
      view label(item) { {item.label} }
    </tabs.Tabs>
    <tabs.Panel id="views">
      match @open_view {
        :bands => <BandList/>
        :floats => <Inside/>
      }
    </tabs.Panel>
  </main>
}
