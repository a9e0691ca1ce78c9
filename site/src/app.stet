import ./board { Board }
import ./controls { Controls }
import ./keys

view Page() {
  <main class="dark" on.keydown={keys.press(event)}>
    <header><h1>"Follow the Jollof"</h1></header>
    <div class="stage"><Board/></div>
    <Controls/>
  </main>
}
