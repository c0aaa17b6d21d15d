// The room's measurements: its height, its walls, and the openings in the wall that's chosen.
import icons { Icon }
import ../rules/job { Job }
import ../rules/measure { Dimension }
import ../rules/room { Opening, OpeningKind }
import ../rules/units { Units }
import ../state
import ./length_field { LengthField }
import ./text_box { TextBox }
import ./workbench

pub view RoomForm(job: Job, wall: Size) {
  <div class="panels">
    <WholeRoom job={job}/>
    <WallList job={job} chosen={wall}/>
    <WallForm job={job} index={wall} key={wall}/>
  </div>
}

view WholeRoom(job: Job) {
  <section>
    <h2>"The room"</h2>
    <label>
      "Name of the job"
      <TextBox field={:job_name} kept={job.name} maxlength="60"/>
    </label>
    <label>
      "Measure in"
      <select value={job.units} on.change={state.change(it => it.units = value)}>
        for units in Units.all { <option value={units.name}>{units.label}</option> }
      </select>
    </label>
    <LengthField
      measure={:room_height}
      hint="From the top of the baseboard to the ceiling, where that's greatest. Every other height is from the baseboard too."
    />
  </section>
}

view WallList(job: Job, chosen: Size) {
  fn add_wall() {
    index = chosen + 1
    state.set_job(state.saved_job.with_new_wall(index))
    workbench.measure_wall(index)
  }

  <section>
    <h2>"Walls, left to right"</h2>
    <div class="choices tall">
      for index, wall in job.room.walls key index {
        <button
          class="plain choice"
          aria-label="Choose {job.room.name_of(index)}"
          aria-pressed={index == chosen}
          on.click={workbench.measure_wall(index)}
        >
          <span>{job.room.name_of(index)}</span>
          <small>
            if not wall.is_papered { "Left out, " }
            {job.units.show(wall.width)}
          </small>
        </button>
      }
    </div>
    <div class="row">
      <button class="small" disabled={job.room.walls.size >= room.max_walls} on.click={add_wall()}>
        <Icon name={icons.plus}/>"Add the next wall"
      </button>
      <button
        class="small ghost"
        disabled={not job.can_do_without(chosen)}
        on.click={state.set_job(state.saved_job.without_wall(chosen))}
      >
        "Remove this wall"
      </button>
    </div>
  </section>
}

view WallForm(job: Job, index: Size) {
  wall = job.room.walls.get(index) else return

  <section>
    <h2>{job.room.name_of(index)}</h2>
    <div class="row papering">
      <label>
        <input
          type="checkbox"
          checked={wall.is_papered}
          disabled={not job.can_do_without(index)}
          on.change={state.set_job(state.saved_job.with_wall_papered(index, checked))}
        />
        "Paper this wall"
      </label>
      <button class="small" on.click={state.set_job(state.saved_job.with_only_wall_papered(index))}>
        "Paper only this wall"
      </button>
    </div>
    <div class="fields">
      <label>
        "Wall's name"
        <TextBox
          field={:wall_name(index)}
          kept={wall.name}
          maxlength="30"
          placeholder="Wall {index + 1}"
        />
      </label>
      <LengthField measure={:wall_width(index)}/>
    </div>
    <label>
      "The corner at its right"
      <select
        value={wall.corner}
        on.change={state.change(it => it.room.walls[index].corner = value)}
      >
        <option value="inside">"An ordinary inside corner"</option>
        <option value="outside">"An outside corner, which sticks out"</option>
      </select>
    </label>
    for at, opening in wall.openings key at {
      <OpeningForm wall={index} at={at} opening={opening}/>
    }
    <div class="row add-opening">
      for kind in OpeningKind.all {
        <button
          class="small"
          aria-label="Add a {kind.name}"
          disabled={wall.openings.size >= room.max_openings}
          on.click={state.change(
            it => it.room.walls[index].openings.push(it.room.usual_opening(index, kind))
          )}
        >
          <Icon name={icons.plus}/><span>{kind.name}</span>
        </button>
      }
    </div>
  </section>
}

view OpeningForm(wall: Size, at: Size, opening: Opening) {
  <div class="opening-form" role="group" aria-label="Opening {at + 1}">
    <header>
      <h3>{opening.kind.name}</h3>
      <button
        class="ghost icon small"
        aria-label="Remove the {opening.kind.name}"
        on.click={state.change(it => { _ = it.room.walls[wall].openings.remove(at) })}
      >
        <Icon name={icons.x}/>
      </button>
    </header>
    <div class="fields">
      for dimension in Dimension.all {
        <LengthField measure={:opening(wall, at, dimension)}/>
      }
    </div>
  </div>
}
