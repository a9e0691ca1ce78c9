import ./board { Board }
import ./controls { Controls }
import ./keys
import ./scoreboard { Scoreboard }

view Page() {
  <main class="dark" on.keydown={keys.press(event)}>
    <header>
      <h1>"Follow the " <em>"Jollof"</em></h1>
      <Scoreboard/>
    </header>
    <div class="stage"><Board/></div>
    <Controls/>
  </main>
}
