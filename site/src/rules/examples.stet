// The jobs that the page starts from.
import ./job { Job }
import ./paper { Paper }
import ./room { Opening, Room, Spot, Wall }

const standard_roll = Paper {
  width: 530,
  length: 10_050,
  repeat: 640,
  matching: :half_drop,
  trim: 50,
}

// The motif starts off center, which leaves a newcomer something to put right.
pub fn sitting_room() -> Job {
  door = Opening { kind: :door, left: 250, width: 860, bottom: 0, height: 1980 }
  fireplace = Opening { kind: :fireplace, left: 190, width: 1020, bottom: 0, height: 1020 }
  window = Opening { kind: :window, left: 950, width: 1500, bottom: 780, height: 1320 }
  Job {
    name: "Sitting room",
    room: Room {
      height: 2450,
      walls: [
        Wall { name: "Door wall", width: 3300, openings: [door] },
        Wall { name: "Left alcove", width: 1080 },
        Wall { name: "Left return", width: 340, corner: :outside },
        Wall { name: "Chimney breast", width: 1400, corner: :outside, openings: [fireplace] },
        Wall { name: "Right return", width: 340 },
        Wall { name: "Right alcove", width: 1080 },
        Wall { name: "Window wall", width: 3300, openings: [window] },
        Wall { name: "Sofa wall", width: 3560 },
      ],
    },
    paper: standard_roll,
    motif: Spot { wall: 3, along: 340 },
    motif_height: 1600,
    seam: Spot { wall: 0, along: 680 },
  }
}

pub fn bare_room() -> Job {
  Job {
    name: "New room",
    room: Room {
      height: 2400,
      walls: List.filled_by(4, i => Wall { name: "", width: if i % 2 == 0 { 4000 } else { 3000 } }),
    },
    paper: standard_roll,
    motif: Spot { wall: 2, along: 2000 },
    motif_height: 1600,
    seam: Spot { wall: 0, along: 0 },
  }
}
