// The jobs that the page starts from.
import ./job { Job }
import ./paper { Paper }
import ./room { Opening, Room, Spot, Wall }
import ./scale { mm }
import ./starts { Start }

const standard_roll = Paper {
  width: 530 * mm,
  length: 10_050 * mm,
  repeat: 640 * mm,
  matching: :half_drop,
  trim: 50 * mm,
}

// The motif starts off center, which leaves a newcomer something to put right.
pub fn sitting_room() -> Job {
  door = Opening { kind: :door, left: 250 * mm, width: 860 * mm, bottom: 0, height: 1980 * mm }
  fireplace = Opening {
    kind: :fireplace,
    left: 190 * mm,
    width: 1020 * mm,
    bottom: 0,
    height: 1020 * mm,
  }

  window = Opening {
    kind: :window,
    left: 950 * mm,
    width: 1500 * mm,
    bottom: 780 * mm,
    height: 1320 * mm,
  }

  Job {
    name: "Sitting room",
    room: Room {
      height: 2450 * mm,
      walls: [
        Wall { name: "Door wall", width: 3300 * mm, openings: [door] },
        Wall { name: "Left alcove", width: 1080 * mm },
        Wall { name: "Left return", width: 340 * mm, corner: :outside },
        Wall { name: "Chimney breast", width: 1400 * mm, corner: :outside, openings: [fireplace] },
        Wall { name: "Right return", width: 340 * mm },
        Wall { name: "Right alcove", width: 1080 * mm },
        Wall { name: "Window wall", width: 3300 * mm, openings: [window] },
        Wall { name: "Sofa wall", width: 3560 * mm },
      ],
    },
    paper: standard_roll,
    starts: [Start { spot: Spot { wall: 3, along: 340 * mm } }],
    motif_height: 1600 * mm,
    seam: Spot { wall: 0, along: 680 * mm },
  }
}

pub fn bare_room() -> Job {
  Job {
    name: "New room",
    room: Room {
      height: 2400 * mm,
      walls: List.filled_by(4, i => Wall {
        name: "",
        width: if i % 2 == 0 { 4000 * mm } else { 3000 * mm },
      }),
    },
    paper: standard_roll,
    starts: [Start { spot: Spot { wall: 2, along: 2000 * mm } }],
    motif_height: 1600 * mm,
    seam: Spot { wall: 0, along: 0 },
  }
}
