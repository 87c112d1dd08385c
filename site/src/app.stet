import widgets/toasts
import ./hand
import ./panel { Panel }
import ./stage { Stage }

view Page() {
  <main class="dark" on.keydown.escape={hand.give_up()}>
    <header>
      <h1>"Drawing with " <em>"gathered sunlight"</em></h1>
      <p>
        "Draw a curve on the floor of this buried vault, and the page shapes the mirrors that would gather sunlight along it."
      </p>
    </header>
    <div class="scene"><Stage/></div>
    <Panel/>
    <toasts.ToastList/>
  </main>
}
