// The rules, for visitors and for a player who needs a reminder.
import icons { Icon }

pub view HowToPlay() {
  <ol class="steps">
    <li>
      <Icon name={icons.layout_grid}/>
      <h3>"Set out the racks"</h3>
      <p>
        "The host puts empty racks on the floor, and announces which one the forklift will bump."
      </p>
    </li>
    <li>
      <Icon name={icons.umbrella}/>
      <h3>"Insure one in secret"</h3>
      <p>
        "You're offered a few racks that nobody else is. Your choice is locked, and hidden until the crash."
      </p>
    </li>
    <li>
      <Icon name={icons.boxes}/>
      <h3>"Stack or turn"</h3>
      <p>
        "On each of your ten turns, add a crate of your color to any rack, or turn the way that one leans. “Suggest a move” drafts the one that scores you most, but it looks only one move ahead."
      </p>
    </li>
    <li>
      <Icon name={icons.forklift}/>
      <h3>"Stand well back"</h3>
      <p>
        "A rack falls the way that it leans, and topples every rack within as many squares as it has crates. None falls twice."
      </p>
    </li>
    <li>
      <Icon name={icons.trophy}/>
      <h3>"Count the damage"</h3>
      <p>
        "Score a point for each of your crates still standing. If your insured rack fell, add one for every crate on it."
      </p>
    </li>
    <li>
      <Icon name={icons.repeat}/>
      <h3>"Play a match"</h3>
      <p>
        "A match has a game for each player, on the same floor. Whoever moved first moves last in the next. The highest total wins, and a tie goes by games won."
      </p>
    </li>
  </ol>
}
