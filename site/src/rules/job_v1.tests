import json
import ./examples
import ./job { Job }
import ./scale { mm }

// This is the example room as the page used to save it, with no choice left at its default.
const saved_example = """
  \{"name":"Sitting room","room":\{"height":2450,"walls":[
  \{"name":"Door wall","width":3300,"corner":"inside","openings":[
  \{"kind":"door","left":250,"width":860,"bottom":0,"height":1980}]},
  \{"name":"Left alcove","width":1080,"corner":"inside","openings":[]},
  \{"name":"Left return","width":340,"corner":"outside","openings":[]},
  \{"name":"Chimney breast","width":1400,"corner":"outside","openings":[
  \{"kind":"fireplace","left":190,"width":1020,"bottom":0,"height":1020}]},
  \{"name":"Right return","width":340,"corner":"inside","openings":[]},
  \{"name":"Right alcove","width":1080,"corner":"inside","openings":[]},
  \{"name":"Window wall","width":3300,"corner":"inside","openings":[
  \{"kind":"window","left":950,"width":1500,"bottom":780,"height":1320}]},
  \{"name":"Sofa wall","width":3560,"corner":"inside","openings":[]}]},
  "paper":\{"width":530,"length":10050,"repeat":640,"matching":"half_drop","trim":50,
  "motif_place":"edge"},"motif":\{"wall":3,"along":340},"motif_height":1600,
  "seam":\{"wall":0,"along":680},"sliver_width":65,"units":"imperial","design":"fan",
  "colorway":"clay"}
  """

test "a job that was saved in millimeters opens with all that it holds" {
  var job = examples.sitting_room()
  (job.paper.motif_place, job.sliver_width) = (:edge, 65 * mm)
  (job.units, job.design, job.colorway) = (:imperial, :fan, :clay)
  expect json.try_decode<Job>(saved_example) == job
}

test "a job that's saved now opens as it was, and isn't taken for one in millimeters" (job: Job) {
  expect json.try_decode<Job>(json.encode(job)) == job
}
