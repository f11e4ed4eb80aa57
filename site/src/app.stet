import widgets/tabs
import widgets/toasts
import widgets/tooltips
import ./design { Design }
import ./sharing
import ./views/band_list { BandList }
import ./views/basket { BasketSettings }
import ./views/floats_tab { FloatsTab }
import ./views/hanging { Preview }
import ./views/masthead { Masthead }
import ./views/pattern { Pattern }
import ./views/refusals
import ./views/settings { SeedSettings, TubeSettings }
import ./views/textures { Textures }
import ./views/undo_keys
import ./workbench

table Tab | label: Str {
  bands   | "Bands"
  floats  | "Floats"
  pattern | "Pattern"
}

// Nothing acts on her figures when she has just had one refused, whichever control asks for it.
claim before Design.fit_to_length(_) { refusals.follows_refusal returned false }
claim before Design.make_yarn_last(_) { refusals.follows_refusal returned false }
claim before Window.print() { refusals.follows_refusal returned false }

var open_view = Tab.bands

view Page() {
  <div
    class="page"
    on.mount={refusals.watch_presses()}
    on.change={workbench.finish_entry()}
    on.beforeinput={undo_keys.confine_browser_undo(event.handle)}
    on.keydown={undo_keys.hear_key(event)}
  >
    <Masthead/>
    <aside class="controls" aria-label="Settings">
      <SeedSettings/><TubeSettings/><BasketSettings/>
    </aside>
    <Worktable/>
    <aside class="preview" aria-label="Preview"><Preview/></aside>
    <Textures/>
    <tooltips.Tooltips/>
    <toasts.ToastList/>
    <sharing.Offer/>
  </div>
}

view Worktable() {
  <main>
    <tabs.Tabs
      id="views"
      aria-label="Views"
      items={Tab.all}
      selected={@open_view}
      on.select={@open_view = value}
    >
      view label(item) { {item.label} }
    </tabs.Tabs>
    <tabs.Panel id="views">
      if @open_view == :bands { <div class="screen-only"><BandList/></div> }
      if @open_view == :floats { <div class="screen-only"><FloatsTab/></div> }

      // The pattern is always there, so that it's what the browser prints from any tab.
      <div class.paper-only={@open_view != :pattern}><Pattern/></div>
    </tabs.Panel>
  </main>
}
