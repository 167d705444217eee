// The page: a title, the slab, and the controls below it.
import widgets/toasts
import ./page/stage { Stage }
import ./page/toolbar { Toolbar }

view Page() {
  <main class="dark">
    <header><h1>"Many Legs, One Lunch"</h1></header>
    <Stage/>
    <footer><Toolbar/></footer>
    <toasts.ToastList/>
  </main>
}
