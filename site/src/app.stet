// Nine Minutes of Fire: a game about bringing a cargo capsule through reentry.
import ./views/backdrop { Backdrop }

view Page() {
  <main class="dark">
    <Backdrop/>
    <div class="screen"><div id="stage"></div></div>
  </main>
}
