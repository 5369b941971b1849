// The side of the page where the station is typed in.
import widgets/tabs
import ../sheet/interpret { Missing }
import ./levels_form { LevelsForm }
import ./pipes_form { PipesForm }
import ./pumps_form { PumpsForm }
import ./wanted_heights { WantedHeights }

table Form | title: Str {
  pumps    | "Pumps"
  pipes    | "Pipes"
  levels   | "Levels"
}

var shown = Form.pumps

pub view Inputs() {
  <aside class="panel inputs" aria-label="The station">
    <tabs.Tabs
      id="forms"
      aria-label="Parts of the station"
      items={Form.all}
      selected={@shown}
      on.select={@shown = value}
    >
      view label(part) { {part.title} }
    </tabs.Tabs>
    <tabs.Panel id="forms" class="form">
      match @shown {
        :pumps => <PumpsForm/>
        :pipes => <PipesForm/>
        :levels => <LevelsForm/>
      }
    </tabs.Panel>
  </aside>
}

table request_for(missing: Missing) -> (Form, Str) {
  :main      => (:pipes, "The main needs at least one pipe, and every pipe needs valid numbers.")
  :min_speed => (:pipes, "Give the speed below which sewage settles.")
  :levels    => (:levels, "Give at least one water level in the wet well.")
  :discharge => (:levels, "Give the level that the main discharges at.")
}

// Stands in for the results until there can be some.
pub view Unfinished(missing: Missing) {
  (part, request) = request_for(missing)

  <section class="panel empty">
    <h2>"No duty table yet"</h2>
    <p>{request}</p>
    if missing is :levels { <WantedHeights/> }
    if @shown != part {
      <button on.click={@shown = part}>"Go to {part.title}"</button>
    }
  </section>
}
