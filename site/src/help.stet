// How to play.
import widgets/dialog { Dialog }
import widgets/shortcuts
import ./keys
import ./rules/air { pepper_boost }
import ./rules/arrivals { crowd_size }
import ./rules/game { turns_in_a_day }
import ./rules/reserves { energy_per_turn, peppers_per_day }

pub view Help(on.close) {
  <Dialog class="help" aria-label="How to play" on.close={on.close()}>
    <header>
      <h2>"How to play"</h2>
      <button class="ghost" on.click={on.close()}>"Close"</button>
    </header>
    <p>
      "You have {turns_in_a_day} sweeps of your fan to sell more plates of jollof rice than your "
      "rival. {crowd_size} shoppers come over the evening, and each buys one plate at most."
    </p>
    <ul>
      <li>
        <b>"Aim and fan. "</b>
        "Point and click, or drag a finger or a pen and tap Fan. "
        "The further you aim, the harder you fan."
      </li>
      <li>
        <b>"Lay a trail. "</b>
        "Shoppers don't know where you are. They walk toward stronger scent, so swing away too "
        "soon and they lose it. A heart shows whose scent they're on."
      </li>
      <li>
        <b>"Watch the blue arrow. "</b>
        "In a solo game it's your rival's next sweep. Your gusts can push each other aside."
      </li>
      <li>
        <b>"Pace yourself. "</b>
        "A sweep costs its strength in energy, and you get {energy_per_turn} back after each."
      </li>
      <li>
        <b>"Bring the heat. "</b>
        "Each of your {peppers_per_day} peppers makes one sweep smell {pepper_boost} times as strong."
      </li>
      <li>
        <b>"Last orders. "</b>
        "At closing, every hungry shopper who can smell a cook's jollof buys a plate, however far "
        "off the pot is. If they can smell both, the stronger scent wins, but someone who smells "
        "both exactly alike buys nothing."
      </li>
      <li>
        <b>"Play a friend. "</b>
        "Choose two players in Markets, and pass the mouse or phone between you. One of you aims "
        "and presses Set, and then the other aims and presses Fan. Both fans blow together, and "
        "next time the other goes first. After day 1, Orange and Blue swap ends and meet the same "
        "crowd again. Whoever sells more over both days wins. A match earns no stars."
      </li>
    </ul>
    <shortcuts.Sheet commands={keys.commands}/>
  </Dialog>
}
