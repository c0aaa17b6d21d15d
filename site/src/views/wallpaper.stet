// The wallpaper's artwork, as an SVG pattern whose origin is the center of a main motif.
import ../rules/look { Design }
import ../rules/paper { Paper }
import ../rules/scale { in_mm }

// Draw this once on the page. Any shape with the class `papered` is then filled with it.
pub view Wallpaper(paper: Paper, design: Design) {
  (width, repeat) = (in_mm(paper.width), in_mm(paper.repeat))

  // Two widths are needed before a half drop repeats itself.
  <svg class="wallpaper-source" aria-hidden="true">
    <pattern id="wallpaper" patternUnits="userSpaceOnUse" width={2.0 * width} height={repeat}>
      <rect class="ground" x="-10" y="-10" width={2.0 * width + 20.0} height={repeat + 20.0}/>
      if paper.matching == :free {
        <Stripes paper={paper}/>
      } else {
        for across in 0..=2 {
          for down in -1..=1 {
            y = in_mm(down * paper.repeat + across % 2 * paper.stagger())
            <g transform="translate({in_mm(across * paper.width)} {y})">
              <Cell paper={paper} design={design}/>
            </g>
          }
        }
      }
    </pattern>
  </svg>
}

view Stripes(paper: Paper) {
  (width, repeat) = (in_mm(paper.width), in_mm(paper.repeat))

  for stripe in 0..=8 {
    <g transform="translate({F64(stripe) * width / 4.0} -10) scale({width} {repeat + 20.0})">
      <rect class="leaf" x="-0.04" width="0.08" height="1" opacity="0.55"/>
      <rect class="gilt" x="0.119" width="0.012" height="1" opacity="0.7"/>
    </g>
  }
}

// One repeat of one width: the main motif, a small flower below it, and a vine down each side.
view Cell(paper: Paper, design: Design) {
  (width, repeat) = (in_mm(paper.width), in_mm(paper.repeat))
  scale = min(width * 0.95, repeat * 0.8) / 100.0
  sway = min(width, repeat) * 0.17
  (near, far) = (width / 2.0 - sway, width / 2.0 + sway)

  for side in [1, -1] {
    <path
      class="vine"
      transform="scale({side} 1)"
      stroke-width={scale * 1.8}
      d="M{near} {-repeat / 2.0}C{near} {-repeat * 0.3} {far} {-repeat * 0.22} {far} 0S{near} {repeat * 0.3} {near} {repeat / 2.0}"
    />
  }

  <g transform="scale({scale})"><Motif design={design}/></g>
  <g transform="translate(0 {repeat / 2.0}) scale({scale})">
    for turn in 0..4 {
      <path class="gilt" transform="rotate({turn * 90})" d="M0-1.5Q-4-5 0-9Q4-5 0-1.5"/>
    }
  </g>
}

// Each motif fits a square of 100 units round the origin.
pub view Motif(design: Design) {
  match design {
    :pomegranate => <Pomegranate/>
    :medallion => <Medallion/>
    :fan => <Fan/>
  }
}

view Pomegranate() {
  for side in [1, -1] {
    <g transform="scale({side} 1)">
      <path class="leaf" d="M1 46C4 32 18 25 37 31C29 44 14 39 1 46Z"/>
      <path class="leaf" d="M2 35C10 22 30 26 35 9C37 4 43 1 48 2C47 22 26 27 2 35Z"/>
      <path class="leaf" d="M27 10C25-4 31-16 44-20C45-6 37 2 27 10Z"/>
      <path class="leaf" d="M22-13C16-24 20-35 31-41C34-29 30-20 22-13Z"/>
      <circle class="gilt" cx="40" cy="-28" r="2.6"/>
      <circle class="gilt" cx="14" cy="-39" r="2.2"/>
      <path class="bloom" d="M-1-19H5L12-31L4-27L0-36H-1ZM-1-21C13-21 22-11 22 1S12 23-1 23Z"/>
      <path class="ground" d="M-1-14C7-11 12-5 12 1S7 14-1 17Z"/>
      for (x, y) in [(0, -8), (5, -3), (0, 1), (5, 6), (0, 11)] key y {
        <circle class="gilt" cx={x} cy={y} r="2.7"/>
      }
    </g>
  }

  <path class="leaf" d="M-1.4 23h2.8v25h-2.8Z"/>
  <path class="gilt" d="M0-39Q-4-44 0-50Q4-44 0-39"/>
}

view Medallion() {
  for turn in 0..8 {
    <g transform="rotate({turn * 45})">
      <path class="leaf" d="M0-18C-13-28-9-41 0-49C9-41 13-28 0-18Z"/>
      <path class="ground" d="M0-24Q-4-33 0-41Q4-33 0-24"/>
      <g transform="rotate(22.5)">
        <path class="bloom" d="M0-6C-10-15-7-25 0-31C7-25 10-15 0-6Z"/>
        <circle class="gilt" cy="-40" r="2.6"/>
      </g>
    </g>
  }

  <circle class="ground" r="10"/>
  <circle class="gilt" r="7"/>
}

view Fan() {
  <g transform="translate(0 27)">
    for rib in -3..=3 {
      <g transform="rotate({rib * 19}) scale({1.0 - F64(rib * rib) * 0.036})">
        <path
          class={if rib % 2 == 0 { "bloom" } else { "leaf" }}
          d="M0-6L-8-56Q-8-66 0-69Q8-66 8-56Z"
        />
        <circle class="gilt" cy="-75" r="2.4"/>
      </g>
    }

    <path class="gilt" d="M0-10L9 2L0 20L-9 2Z"/>
    <path class="leaf" d="M11 2Q26-4 36 6Q22 11 11 2M-11 2Q-26-4-36 6Q-22 11-11 2"/>
  </g>
}
