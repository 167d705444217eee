// The page: a title, the slab, and the controls below it.
import widgets/toasts
import widgets/tooltips
import ./page/dials { Dials }
import ./page/masthead { Masthead }
import ./page/stage { Stage }
import ./page/toolbar { Toolbar }

view Page() {
  <main class="dark">
    <Masthead/>
    <Stage/>
    <footer><Toolbar/><Dials/></footer>
    <toasts.ToastList/>
    <tooltips.Tooltips/>
  </main>
}
