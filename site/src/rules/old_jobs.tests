// Jobs just as older pages saved them, and the tests that they still read (job_v1.stet to
// job_v3.stet). Browsers and files hold such texts, so these never change.
import json
import ./examples
import ./helpers { keeping, partly_papered, uneven_job }
import ./job { Job }
import ./scale { mm }

// The example room, with no choice left at its default.
const example_in_version_1 = """
  \{"name":"Sitting room","room":\{"height":2450,"walls":[
  \{"name":"Door wall","width":3300,"corner":"inside","openings":[
  \{"kind":"door","left":250,"width":860,"bottom":0,"height":1980}]},
  \{"name":"Left alcove","width":1080,"corner":"inside","openings":[]},
  \{"name":"Left return","width":340,"corner":"outside","openings":[]},
  \{"name":"Chimney breast","width":1400,"corner":"outside","openings":[
  \{"kind":"fireplace","left":190,"width":1020,"bottom":0,"height":1020}]},
  \{"name":"Right return","width":340,"corner":"inside","openings":[]},
  \{"name":"Right alcove","width":1080,"corner":"inside","openings":[]},
  \{"name":"Window wall","width":3300,"corner":"inside","openings":[
  \{"kind":"window","left":950,"width":1500,"bottom":780,"height":1320}]},
  \{"name":"Sofa wall","width":3560,"corner":"inside","openings":[]}]},
  "paper":\{"width":530,"length":10050,"repeat":640,"matching":"half_drop","trim":50,
  "motif_place":"edge"},"motif":\{"wall":3,"along":340},"motif_height":1600,
  "seam":\{"wall":0,"along":680},"sliver_width":65,"units":"imperial","design":"fan",
  "colorway":"clay"}
  """

// A room that was typed in inches, whose strips of 108 in are three repeats by the tape.
pub const inches_in_version_1 = """
  \{"name":"New room","room":\{"height":2642,"walls":[
  \{"name":"","width":3658,"corner":"inside","openings":[]},
  \{"name":"","width":3048,"corner":"inside","openings":[]},
  \{"name":"","width":3658,"corner":"inside","openings":[]},
  \{"name":"","width":3048,"corner":"inside","openings":[]}]},
  "paper":\{"width":533,"length":10058,"repeat":914,"matching":"straight","trim":51,
  "motif_place":"middle"},"motif":\{"wall":0,"along":1829},"motif_height":1600,
  "seam":\{"wall":0,"along":0},"sliver_width":80,"units":"imperial","design":"pomegranate",
  "colorway":"forest"}
  """

// The example room, from before walls could be left out.
pub const example_in_version_2 = """
  \{"stet_version":2,"name":"Sitting room","room":\{"height":392000,"walls":[
  \{"name":"Door wall","width":528000,"corner":"inside","openings":[
  \{"kind":"door","left":40000,"width":137600,"bottom":0,"height":316800}]},
  \{"name":"Left alcove","width":172800,"corner":"inside","openings":[]},
  \{"name":"Left return","width":54400,"corner":"outside","openings":[]},
  \{"name":"Chimney breast","width":224000,"corner":"outside","openings":[
  \{"kind":"fireplace","left":30400,"width":163200,"bottom":0,"height":163200}]},
  \{"name":"Right return","width":54400,"corner":"inside","openings":[]},
  \{"name":"Right alcove","width":172800,"corner":"inside","openings":[]},
  \{"name":"Window wall","width":528000,"corner":"inside","openings":[
  \{"kind":"window","left":152000,"width":240000,"bottom":124800,"height":211200}]},
  \{"name":"Sofa wall","width":569600,"corner":"inside","openings":[]}]},
  "paper":\{"width":84800,"length":1608000,"repeat":102400,"matching":"half_drop","trim":8000,
  "motif_place":"middle"},"motif":\{"wall":3,"along":54400},"motif_height":256000,
  "seam":\{"wall":0,"along":108800},"sliver_width":12800,"units":"metric","design":"pomegranate",
  "colorway":"forest"}
  """

// Its two alcoves, from before strips could be cut in hanging order.
pub const alcoves_in_version_3 = """
  \{"stet_version":3,"name":"Sitting room","room":\{"height":392000,"walls":[
  \{"name":"Door wall","width":528000,"corner":"inside","openings":[
  \{"kind":"door","left":40000,"width":137600,"bottom":0,"height":316800}],"is_papered":false},
  \{"name":"Left alcove","width":172800,"corner":"inside","openings":[],"is_papered":true},
  \{"name":"Left return","width":54400,"corner":"outside","openings":[],"is_papered":false},
  \{"name":"Chimney breast","width":224000,"corner":"outside","openings":[
  \{"kind":"fireplace","left":30400,"width":163200,"bottom":0,"height":163200}],"is_papered":false},
  \{"name":"Right return","width":54400,"corner":"inside","openings":[],"is_papered":false},
  \{"name":"Right alcove","width":172800,"corner":"inside","openings":[],"is_papered":true},
  \{"name":"Window wall","width":528000,"corner":"inside","openings":[
  \{"kind":"window","left":152000,"width":240000,"bottom":124800,"height":211200}],
  "is_papered":false},
  \{"name":"Sofa wall","width":569600,"corner":"inside","openings":[],"is_papered":false}]},
  "paper":\{"width":84800,"length":1608000,"repeat":102400,"matching":"half_drop","trim":8000,
  "motif_place":"middle"},"starts":[\{"spot":\{"wall":1,"along":86400},"elders":0},
  \{"spot":\{"wall":5,"along":86400},"elders":1}],"motif_height":256000,
  "seam":\{"wall":0,"along":108800},"sliver_width":12800,"units":"metric","design":"pomegranate",
  "colorway":"forest"}
  """

// A room whose strips of 100.5 in are five repeats by the tape, with a window up to the ceiling
// that's 32.2 in from the bottom.
pub const hundredths_in_version_3 = """
  \{"stet_version":3,"name":"New room","room":\{"height":392176,"walls":[
  \{"name":"","width":640000,"corner":"inside","openings":[
  \{"kind":"window","left":8000,"width":16000,"bottom":130861,"height":261315}],"is_papered":true},
  \{"name":"","width":480000,"corner":"inside","openings":[],"is_papered":true},
  \{"name":"","width":640000,"corner":"inside","openings":[],"is_papered":true},
  \{"name":"","width":480000,"corner":"inside","openings":[],"is_papered":true}]},
  "paper":\{"width":109728,"length":1316736,"repeat":81686,"matching":"straight","trim":8128,
  "motif_place":"middle"},"starts":[\{"spot":\{"wall":2,"along":320000},"elders":0}],
  "motif_height":256000,"seam":\{"wall":0,"along":0},"sliver_width":12800,"units":"imperial",
  "design":"pomegranate","colorway":"forest","is_cut_in_hanging_order":false}
  """

test "a job that was saved in millimeters opens with all that it holds" {
  var job = examples.sitting_room()
  (job.paper.motif_place, job.sliver_width) = (:edge, 65 * mm)
  (job.units, job.design, job.colorway) = (:imperial, :fan, :clay)
  expect json.try_decode<Job>(example_in_version_1) == job
}

test "a job that was saved before walls could be left out opens with every wall papered" {
  expect json.try_decode<Job>(example_in_version_2) == examples.sitting_room()
}

test "a job that was saved before it could be cut in hanging order isn't" {
  alcoves = keeping(examples.sitting_room(), [1, 5])
  expect json.try_decode<Job>(alcoves_in_version_3) == alcoves
  expect not alcoves.is_cut_in_hanging_order
}

// Today's text, but with each length in 1/160 mm.
fn in_version_3(job: Job) -> Text {
  parts = json.encode(job).replace(`"stet_version":4`, `"stet_version":3`).split(':').list()
  List
    .filled_by(parts.size, i => {
      digits = parts[i].first_bytes(parts[i].bytes.skip(0, ascii_set("0123456789")))
      is_count =
        i > 0 and [`"stet_version"`, `"wall"`, `"elders"`].any(it => parts[i - 1].ends_with(it))
      match digits.to_int() {
        some(length) if not is_count => "{length * 160 / mm}{parts[i].strip_prefix(digits) else ""}"
        else => Text(parts[i])
      }
    })
    .join(":")
}

test "a job that was saved in hairs opens with all that it holds" (seed: Int, is_ticked: Bool) {
  var job = partly_papered(uneven_job(seed), seed)
  (job.units, job.design, job.colorway) = (:imperial, :fan, :clay)
  (job.sliver_width, job.is_cut_in_hanging_order) = (65 * mm + 3 * mm / 160, is_ticked)
  expect json.try_decode<Job>(in_version_3(job)) == job
}

test "a job in hairs is refused unless each run has its Start" {
  text = alcoves_in_version_3
  expect json.try_decode<Job>(text) is not none
  expect json.try_decode<Job>(text.replace(`"wall":5`, `"wall":4`)) is none
}
