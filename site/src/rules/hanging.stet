// The instructions for hanging each strip.
import fields
import ./cutouts { Cutout, cutouts_by_run, has_wall_at }
import ./job { Job }
import ./layout { Column }
import ./plan { Plan }
import ./slivers { Sliver }
import ./strips { Strip }

// `place` is where the strip's left edge goes. If that edge is trimmed, the row says so.
pub data Step { strip: Int, roll: Int, length: Text, place: Text, how: Text, has_sliver: Bool }

pub Step is fields.Fields

// There are none if the strips can't be cut.
pub fn steps(plan: Plan, slivers: [Sliver]) -> List<Step> {
  job = plan.job
  cutouts = cutouts_by_run(job)
  (plan.cuts else []).sorted_by(cut => cut.strip.number).map(cut => {
    strip = cut.strip
    notes = [starting_note(plan, cutouts[strip.column.run], strip)]
      + opening_notes(cutouts[strip.column.run], strip)
      + corner_notes(plan, strip)
      + end_notes(plan, strip)
    Step {
      strip: strip.number,
      roll: cut.roll,
      length: job.units.show(strip.length),
      place: place_of(job, strip.column),
      how: notes.join(" "),
      has_sliver: slivers.any(sliver => is_part_of(sliver, strip)),
    }
  })
}

fn place_of(job: Job, column: Column) -> Text {
  place = job.describe(job.room.spot_at(job.origin(column.run) + column.from))
  if column.edge < column.from { "{place}, once trimmed" } else { place }
}

fn is_part_of(sliver: Sliver, strip: Strip) -> Bool {
  sliver.column == strip.column
    and sliver.obstacle.bottom < strip.top
    and strip.bottom < sliver.obstacle.top
}

// A strip goes against one that's nearer the start, unless openings leave no part of their join
// with paper on both sides.
fn starting_note(plan: Plan, cutouts: [Cutout], strip: Strip) -> Text {
  step = strip.column.step
  join = if step > 0 { strip.column.from } else { strip.column.to }
  neighbor = plan.strips.first_where(other => {
    step != 0
      and other.column.run == strip.column.run
      and other.column.step == (if step > 0 { step - 1 } else { step + 1 })
      and has_wall_at(join, max(other.bottom, strip.bottom), min(other.top, strip.top), cutouts)
  })

  match neighbor {
    some(other) => "Hang to the {if step > 0 { "right" } else { "left" }} of strip {other.number}."
    none => {
      overlap = plan.job.units.show(plan.job.paper.trim)
      "Hang to a plumb line, with {overlap} overlapping at the top."
    }
  }
}

fn opening_notes(cutouts: [Cutout], strip: Strip) -> List<Text> {
  column = strip.column
  cutouts.filter_map(cutout => {
    if cutout.to <= column.from or column.to <= cutout.from { return none }
    if cutout.bottom < strip.top and strip.bottom < cutout.top {
      return "Trim round the {cutout.kind.name}."
    }

    if cutout.top == strip.bottom { return "It goes above the {cutout.kind.name}." }
    if cutout.bottom == strip.top { "It goes below the {cutout.kind.name}." } else { none }
  })
}

fn corner_notes(plan: Plan, strip: Strip) -> List<Text> {
  (job, column) = (plan.job, strip.column)
  edge = if column.edge < column.from { "its left edge, before trimming" } else { "its left edge" }
  List
    .filled_by(
      job.room.walls.size,
      i => (job.from_origin(column.run, job.room.start_of(i + 1)), job.room.walls[i].corner),
    )
    .filter(((at, _)) => column.from < at < column.to)
    .sorted_by(((at, _)) => at)
    .map(((at, corner)) => {
      "It turns an {corner.name} corner {job.units.show(at - column.edge)} from {edge}."
    })
}

fn end_notes(plan: Plan, strip: Strip) -> List<Text> {
  (job, column) = (plan.job, strip.column)
  var notes = List<Text>()
  if column.from == 0 { notes.push(end_note(job, "left", -column.edge)) }
  if column.to == job.width_of(column.run) {
    notes.push(end_note(job, "right", column.edge + job.paper.width - column.to))
  }

  notes
}

fn end_note(job: Job, side: Str, excess: Int) -> Text {
  is_seam = job.room.is_all_papered()
  end = if is_seam { "the finishing seam" } else { "the corner" }
  if job.units.can_show(excess) {
    return "Trim {job.units.show(excess)} off its {side} side at {end}."
  }

  if is_seam { "Its {side} edge is {end}." } else { "Its {side} edge is at {end}." }
}
