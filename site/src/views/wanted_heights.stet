// Asks for the height of each level that's unfinished.
import ../worksheet

pub view WantedHeights() {
  <ul class="wanted-heights">
    for name in worksheet.levels_without_height { <li>"Give a valid height for {name}."</li> }
  </ul>
}
