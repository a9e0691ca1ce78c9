import ./board { Board }
import ./controls { Controls }
import ./closing { Closing }
import ./play
import ./keys
import ./scoreboard { Scoreboard }

type Overlay = | result

var overlay: Overlay? = none

// The last sales get a moment to be seen before the result covers them.
task announce_result {
  restart on play.game.phase is :closed

  if play.game.phase is :closed {
    await sleep(700ms)
    if @overlay is none { @overlay = :result }
  } else if @overlay == :result {
    @overlay = none
  }
}

view Page() {
  <main class="dark" on.keydown={keys.press(event)}>
    <header>
      <h1>"Follow the " <em>"Jollof"</em></h1>
      <Scoreboard/>
    </header>
    <div class="stage"><Board/></div>
    <Controls on.show_result={@overlay = :result}/>
    if @overlay == :result { <Closing on.close={@overlay = none}/> }
  </main>
}
