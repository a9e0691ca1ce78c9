import icons { Icon }
import widgets/tooltips { Tooltips }
import ./board { Board }
import ./clock  // Nothing calls this, but importing it starts its task.
import ./closing { Closing }
import ./controls { Controls }
import ./help { Help }
import ./keys
import ./leaving
import ./markets { Markets }
import ./play
import ./scoreboard { Scoreboard }
import ./sound
import ./welcome { Welcome }

type Overlay = result | markets | help

var overlay: Overlay? = none

// The last sales get a moment to be seen before the result covers them.
task announce_result {
  restart on play.is_closed

  if play.is_closed {
    await sleep(700ms)
    if @overlay is none { @overlay = :result }
  } else if @overlay == :result {
    @overlay = none
  }
}

// A dialog gives the focus back to where it was, but this one may have opened by itself.
fn dismiss_result() {
  @overlay = none
  Window.focus("show-result")
}

view Page() {
  <main class="dark" on.keydown={keys.press(event)}>
    <header>
      <h1>"Follow the " <em>"Jollof"</em></h1>
      <Scoreboard/>
      <Toolbar/>
    </header>
    <div class="stage">
      <Board/>
      if play.is_aiming and not leaving.is_under_way { <FirstHint/> }
    </div>
    if play.is_demo { <Welcome/> } else { <Controls on.show_result={@overlay = :result}/> }
    if @overlay is some(overlay) {
      match overlay {
        :result => <Closing on.close={dismiss_result()}/>
        :markets => <Markets on.close={@overlay = none}/>
        :help => <Help on.close={@overlay = none}/>
      }
    }
    <Tooltips/>
  </main>
}

view Toolbar() {
  live sound_label = if sound.is_on { "Turn sound off" } else { "Turn sound on" }

  <div class="toolbar">
    <button class="ghost" on.click={@overlay = :markets}>
      <Icon name={icons.store}/>"Markets"
    </button>
    <button class="ghost icon" aria-label={@sound_label} data-tip="Sound" on.click={sound.toggle()}>
      <Icon name={if sound.is_on { icons.volume_2 } else { icons.volume_x }}/>
    </button>
    <button
      class="ghost icon"
      aria-label="How to play"
      data-tip="How to play"
      on.click={@overlay = :help}
    >
      <Icon name={icons.circle_question_mark}/>
    </button>
  </div>
}

view FirstHint() {
  <p class="hint">
    <span class="for-mouse">"Point at some hungry shoppers, and click to fan."</span>
    <span class="for-touch">"Drag to aim at shoppers, then tap Fan."</span>
  </p>
}
