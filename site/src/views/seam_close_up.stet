// The paper just below the ceiling, on both sides of the seam, which is at 0.
import ../rules/job { Job }
import ../rules/layout { Column }
import ../rules/plan { Plan }
import ../rules/scale { in_mm }

pub view SeamCloseUp(plan: Plan) {
  job = plan.job
  size = in_mm(job.paper.width)
  last = plan.columns[plan.columns.size - 1]

  <svg viewBox="{-size} 0 {2.0 * size} {1.5 * size}" role="img" aria-label="A close-up of the seam">
    <SeamSide job={job} column={last} seam={job.room.perimeter()} left={-size}/>
    <SeamSide job={job} column={plan.columns[0]} seam={0} left={0.0}/>
    <path d="M0 0v{2.0 * size}"/>
  </svg>
}

view SeamSide(job: Job, column: Column, seam: Int, left: F64) {
  x = in_mm(column.edge + job.paper.motif_inset() - seam)
  y = in_mm(job.room.height - column.motif_height)

  <rect
    class="papered"
    transform="translate({x} {y})"
    x={left - x}
    y={-y}
    width={in_mm(job.paper.width)}
    height={in_mm(2 * job.paper.width)}
  />
}
