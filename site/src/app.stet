// The page: a title, the slab, and the controls below it.
import widgets/toasts
import widgets/tooltips
import ./page/dials { Dials }
import ./page/help { Help }
import ./page/journeys { Journeys }
import ./page/masthead { Masthead }
import ./page/stage { Stage }
import ./page/toolbar { Toolbar }
import ./page/watching { ReplayBar }

view Page() {
  <main class="dark" on.keydown={help.press_key(event)}>
    <Masthead/>
    <div class="middle"><Stage/><ReplayBar/><Journeys/></div>
    <footer><Toolbar/><div class="dials"><Dials/><Help/></div></footer>
    <toasts.ToastList/>
    <tooltips.Tooltips/>
  </main>
}
