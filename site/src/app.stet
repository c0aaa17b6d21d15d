// The Wallpaper Drop Planner. Its rules are in rules/, and the parts of the page are in views/.
import ./rules/examples
import ./rules/plan { Plan }
import ./views/stage { Stage }
import ./views/wallpaper { Wallpaper }

live plan = Plan(examples.sitting_room())

view Page() {
  job = @plan.job

  <main class="planner colorway-{job.colorway.name}">
    <Wallpaper paper={job.paper} design={job.design}/>
    <h1>"Wallpaper Drop Planner"</h1>
    <Stage plan={@plan}/>
  </main>
}
