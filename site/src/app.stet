// The page: the valley fills the window, and the controls lie over it.
import widgets/toasts
import ./stage { Stage }
import ./toolbar { Toolbar }

view Page() {
  <main class="dark">
    <Stage/>
    <Toolbar/>
    <toasts.ToastList/>
  </main>
}
