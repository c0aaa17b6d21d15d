// The tabs below the picture, and which wall is being measured.
import widgets/tabs
import ../state
import ./paper_form { PaperForm }
import ./placing { Placing }
import ./room_form { RoomForm }

pub table Tab | label: Str {
  room        | "Room"
  paper       | "Paper"
  placing     | "Motif & seam"
}

pub var tab = Tab.placing
var chosen_wall: Size = 0

// Undo can take away the wall that was chosen.
pub live wall: Size = min(@chosen_wall, state.saved_job.room.walls.size - 1)

pub fn measure_wall(index: Size) { (@tab, @chosen_wall) = (:room, index) }

pub view Workbench() {
  <div class="sheet">
    <tabs.Tabs
      id="bench"
      aria-label="Steps"
      items={Tab.all}
      selected={@tab}
      on.select={@tab = value}
    >
      view label(item) { {item.label} }
    </tabs.Tabs>
    <tabs.Panel id="bench">
      match @tab {
        :room => <RoomForm job={state.saved_job} wall={@wall}/>
        :paper => <PaperForm job={state.saved_job}/>
        :placing => <Placing/>
      }
    </tabs.Panel>
  </div>
}
