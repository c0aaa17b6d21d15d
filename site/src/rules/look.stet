// How the paper is pictured. It stands in for the real paper, and changes nothing in the plan.
import json { Json }

pub table Design | label: Str {
  pomegranate    | "Pomegranate"
  medallion      | "Medallion"
  fan            | "Fan"
}

pub table Colorway | label: Str {
  forest           | "Forest"
  midnight         | "Midnight"
  clay             | "Clay"
  china            | "China blue"
}

pub Design is Json
pub Colorway is Json
