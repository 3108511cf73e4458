// How to play, and the key to the map's colors.
import widgets/shortcuts
import ./keys
import ./picture/seabed { band_at, deep_water }
import ./rules/draft { highest_par }
import ./rules/game { leeway }
import ./rules/shared_reef { longest_win }
import ./rules/swell { Strength }
import ./sheet { Sheet }
import ./swell_buttons { Crests }
import ./words { describe_strength, size_title }

pub view Help(on.close) {
  <Sheet title="How to play" on.close={on.close()}>
    <p>
      "Build the terns an island of dry squares, joined edge to edge. Your only tool is the sea: "
      "choose a side and a size, and a swell rolls down every row or column at once."
    </p>
    <ul class="rules">
      <li>
        <strong>
          "Each lane breaks at the first square that's shallower than the wave is high."
        </strong>
        " The number in a square is its depth in meters."
      </li>
      <li>
        <strong>"A breaker throws that square's rubble onward."</strong>
        " Everything behind the break is sheltered, apart from what lands on it. Rubble that's thrown off the map is gone."
      </li>
      <li>
        <strong>"Each unit of rubble makes a square one meter shallower."</strong>
        " At 0 it's dry, and +1 is a meter above the water."
      </li>
      <li><strong>"Rubble must never land on living coral,"</strong>" though it may fly over."</li>
    </ul>
    <dl class="sizes">
      for size in Strength.all {
        <div>
          <dt><Crests size={size}/>{size_title(size)}</dt><dd>{describe_strength(size)}</dd>
        </div>
      }
    </dl>
    <p>
      "Finish in par for three stars, or at most {leeway} over for two. Undo and hints are free."
    </p>
    <h3>"Drawing a reef"</h3>
    <ul class="rules">
      <li>
        <strong>"Choose “Draw a reef” under Reefs."</strong>
        " Pick a floor, rubble or coral, and then press a square or drag across several. No square can start dry, or with rubble on coral. The goal is how many squares the island needs, and “Copy in” starts you from the reef that you were playing."
      </li>
      <li>
        <strong>"Press “Try it”, and win in at most {longest_win} swells."</strong>
        " If you change the map or the goal, you'll need to win again."
      </li>
      <li>
        <strong>"Your shortest win is the par, unless you type another in “Par”."</strong>
        " It can be 1 to {highest_par}, but to share the reef, you need a win in that many swells or fewer."
      </li>
      <li>
        <strong>"“Share” then gives an address to send to a friend."</strong>
        " The drawn reefs that you share or play are listed under Reefs."
      </li>
    </ul>
    <div class="keys">
      <h3>"Keys"</h3>
      <p>"Aim with the arrows and the digits, and then press Enter or Space to send the swell."</p>
      <shortcuts.Sheet class="key-list" commands={keys.commands}/>
      <p>"In drawing, move with the arrows, and press Enter or Space to use the tool."</p>
      <shortcuts.Sheet class="key-list" commands={keys.drawing_commands}/>
    </div>
  </Sheet>
}

pub view DepthKey() {
  <div
    class="depth-key"
    role="img"
    aria-label="The water gets paler as it gets shallower, and dry land is sandy."
  >
    for depth in reverse 0..=5 {
      <span
        class.on-dark={depth >= 3}
        style.background-color={band_at(depth)?.color else deep_water}
      >
        if depth == 0 { "0, dry" } else if depth == 5 { "5 m deep" } else { "{depth}" }
      </span>
    }
  </div>
}
