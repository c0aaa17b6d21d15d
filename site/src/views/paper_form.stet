// What the wallpaper's label says, and how to picture it.
import ../rules/job { Job }
import ../rules/look { Colorway, Design }
import ../rules/paper { Match, RollLength, RollWidth }
import ../rules/scale { foot, inch, mm }
import ../state
import ./length_field { LengthField }
import ./wallpaper { Motif }
import ./words { describe_match }

table UsualRoll | label: Str             | width: RollWidth | length: RollLength {
  european      | "European standard"    | 530 * mm         | 10_050 * mm
  wide          | "European wide"        | 700 * mm         | 10_050 * mm
  american      | "American double roll" | 27 * inch        | 27 * foot
}

table explain_match(matching: Match) -> Str {
  :straight  => "Every strip has its motifs at the same height."
  :half_drop => "Alternate strips are shifted by half a repeat."
  :free      => "There's nothing to line up, as with stripes or a texture."
}

pub view PaperForm(job: Job) {
  <div class="panels">
    <RollForm job={job}/>
    <PatternForm job={job}/>
    <LookForm job={job}/>
  </div>
}

view RollForm(job: Job) {
  <section>
    <h2>"The roll"</h2>
    <div class="choices">
      for usual in UsualRoll.all {
        <button
          class="plain choice"
          aria-label={usual.label}
          aria-pressed={(job.paper.width, job.paper.length) == (usual.width, usual.length)}
          on.click={state.change(
            it => (it.paper.width, it.paper.length) = (usual.width, usual.length)
          )}
        >
          <span>{usual.label}</span>
          <small>"{job.units.show(usual.width)} × {job.units.show_long(usual.length)}"</small>
        </button>
      }
    </div>
    <div class="fields">
      <LengthField measure={:roll_width}/>
      <LengthField measure={:roll_length}/>
    </div>
    <LengthField measure={:trim} hint="It's added at each end of every strip."/>
  </section>
}

view PatternForm(job: Job) {
  <section>
    <h2>"The pattern"</h2>
    <label>
      "Match"
      <select
        aria-label="Match"
        value={job.paper.matching}
        on.change={state.change(it => it.paper.matching = value)}
      >
        for matching in Match.all {
          <option value={matching.name}>{describe_match(matching)}</option>
        }
      </select>
      <small>{explain_match(job.paper.matching)}</small>
    </label>
    if job.paper.matching != :free {
      <LengthField
        measure={:repeat}
        hint="From one motif to the next, straight down the roll. If the label has two numbers, such as 64/32, it's the larger."
      />
    }
    <label>
      "The main motif is"
      <select
        value={job.paper.motif_place}
        on.change={state.change(it => it.paper.motif_place = value)}
      >
        <option value="middle">"In the middle of the roll"</option>
        <option value="edge">"Split along the roll's edges"</option>
      </select>
    </label>
  </section>
}

view LookForm(job: Job) {
  <section>
    <h2>"The picture"</h2>
    <p class="muted">
      "These stand in for your paper, at its real repeat. They don't change the plan."
    </p>
    if job.paper.matching != :free {
      <div class="swatches" role="group" aria-label="Design">
        for design in Design.all {
          <Swatch
            label={design.label}
            design={design}
            colorway={job.colorway}
            is_chosen={design == job.design}
            on.choose={state.change(it => it.design = design)}
          />
        }
      </div>
    }
    <div class="swatches" role="group" aria-label="Colors">
      for colorway in Colorway.all {
        <Swatch
          label={colorway.label}
          design={job.design}
          colorway={colorway}
          is_chosen={colorway == job.colorway}
          on.choose={state.change(it => it.colorway = colorway)}
        />
      }
    </div>
  </section>
}

view Swatch(label: Str, design: Design, colorway: Colorway, is_chosen: Bool, on.choose) {
  <button
    class="plain swatch colorway-{colorway.name}"
    aria-pressed={is_chosen}
    on.click={on.choose()}
  >
    <svg viewBox="-60 -60 120 120" aria-hidden="true"><Motif design={design}/></svg>
    {label}
  </button>
}
