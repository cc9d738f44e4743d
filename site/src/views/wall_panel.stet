// The form for the selected wall: what was found in it, or what's to be done to it.
import icons { Icon }
import ../rules/coefficients { Construction, Decay, Joints }
import ../rules/wall { Design, Finding, Stage, Wall, Work }
import ../state/document
import ../state/edits
import ../state/workspace
import ../words
import ./place_form { PlaceForm }
import ./split_form { SplitButton }

pub view WallPanel(wall: Wall) {
  name = words.wall_name(wall.number)

  <div class="editor-panel">
    <header>
      <hgroup>
        <h2>"Wall {name}"</h2>
        <p class="muted">
          "{words.check_name(wall.place.level, wall.place.axis)}, {words.millimeters(wall.place.length)}"
        </p>
      </hgroup>
      <button class="ghost icon small" aria-label="Close {name}" on.click={workspace.deselect()}>
        <Icon name={icons.x}/>
      </button>
    </header>
    match wall.origin {
      :existing(finding, work) if workspace.stage == :before => <FindingFields
        wall={wall}
        finding={finding}
        on.revise={edits.change_origin_or_warn(wall, :existing(value, work))}
      />
      :existing(finding, work) => <WorkFields
        finding={finding}
        work={work}
        on.revise={edits.change_origin_or_warn(wall, :existing(finding, value))}
      />
      :added(design) => <DesignFields
        design={design}
        on.revise={edits.change_origin_or_warn(wall, :added(value))}
      />
    }
    <Worth wall={wall} stage={workspace.stage}/>
    if workspace.can_move(wall) { <PlaceForm wall={wall}/> }
    <div class="commands">
      <SplitButton wall={wall}/>
      if workspace.can_move(wall) {
        <button class="small" on.click={edits.delete_wall(wall)}>
          <Icon name={icons.trash_2}/>"Delete {name}"
        </button>
      }
    </div>
  </div>
}

// The nearest wall before this one that's fully inspected. Most of a house's walls are alike.
fn earlier_finding(walls: [Wall], number: Int) -> (Text, Finding)? {
  earlier = try walls
    .filter(wall => wall.number < number and wall.build(:before) is not none)
    .max_by(wall => wall.number)
  :existing(finding, _) = earlier.origin else return none
  (words.wall_name(earlier.number), finding)
}

view FindingFields(wall: Wall, finding: Finding, on.revise: Finding) {
  <section>
    <label>
      "Construction"
      <select
        value={finding.construction}
        on.change={on.revise(Finding { ..finding, construction: value })}
      >
        <option value="">{words.not_seen}</option>
        for choice in Construction.all { <option value={choice.name}>{choice.label}</option> }
      </select>
    </label>
    <label>
      "Joints"
      <select value={finding.joints} on.change={on.revise(Finding { ..finding, joints: value })}>
        <option value="">{words.not_seen}</option>
        for choice in Joints.all { <option value={choice.name}>{choice.label}</option> }
      </select>
    </label>
    <label>
      "Decay"
      <select value={finding.decay} on.change={on.revise(Finding { ..finding, decay: value })}>
        <option value="">{words.not_seen}</option>
        for choice in Decay.all { <option value={choice.name}>{choice.label}</option> }
      </select>
    </label>
    if finding == Finding {}
        and earlier_finding(document.survey.walls, wall.number) is some((name, same)) {
      <button class="small" data-tip={words.finding(same)} on.click={on.revise(same)}>
        "Found the same as {name}"
      </button>
    }
  </section>
}

view WorkFields(finding: Finding, work: Work, on.revise: Work) {
  design = if work is :replace(chosen) { chosen } else { edits.usual_design }
  choices = [
    ("Keep", Work.keep),
    ("Repair", Work.repair),
    ("Replace", Work.replace(design)),
    ("Demolish", Work.remove),
  ]

  <p class="found"><b>"Found: "</b>{words.finding(finding)}</p>
  <section>
    <div class="segmented" role="group" aria-label="Work">
      for (label, choice) in choices key label {
        <button aria-pressed={choice == work} on.click={on.revise(choice)}>{label}</button>
      }
    </div>
    if work == :repair {
      <p class="muted">"Decay is cut out, and hold-down bolts are fitted."</p>
    }
  </section>
  if work is :replace(_) {
    <DesignFields design={design} on.revise={on.revise(:replace(value))}/>
  }
}

view DesignFields(design: Design, on.revise: Design) {
  <section>
    <label>
      "New construction"
      <select
        value={design.construction}
        on.change={on.revise(Design { ..design, construction: value })}
      >
        for choice in Construction.all { <option value={choice.name}>{choice.label}</option> }
      </select>
    </label>
    <label>
      "New joints"
      <select value={design.joints} on.change={on.revise(Design { ..design, joints: value })}>
        for choice in Joints.all { <option value={choice.name}>{choice.label}</option> }
      </select>
    </label>
  </section>
}

// Shows the sum behind a wall's strength, or says why it has none.
fn working(wall: Wall, stage: Stage) -> Text {
  if wall.is_uninspected(stage) {
    return "No strength is assumed until its construction, joints and decay have been seen."
  }

  build = wall.build(stage) else return "It won't be standing."
  if wall.is_too_short(stage) {
    return "This construction only braces from {words.millimeters(build.construction.shortest)} long."
  }

  per_meter = words.strength(build.construction.strength)
  "{per_meter} kN/m × {words.thousandths(wall.place.length)} m × {build.joints.factor}% for joints × {build.decay.factor}% for decay"
}

view Worth(wall: Wall, stage: Stage) {
  <div class="worth">
    <p class="amount">
      if stage == :after and wall.has_work() {
        <small>"{words.strength(wall.strength(:before))} → "</small>
      }
      <b>"{words.strength(wall.strength(stage))} kN"</b>
    </p>
    <p class="working">{working(wall, stage)}</p>
    if stage == :after and wall.origin is :existing(_, :replace(_)) {
      <p class="working">"This takes the place of the old wall's strength."</p>
    }
  </div>
}
