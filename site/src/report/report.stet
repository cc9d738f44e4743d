// The before-and-after survey that goes to the engineer.
import locale
import ../plan/drawing
import ../rules/coefficients {
  balance_limit, credit_step, least_credit, upper_floor_weight, wall_top_weight,
}
import ../rules/house { House }
import ../rules/shape { Outline }
import ../rules/survey { Survey }
import ../rules/wall { Stage, Wall }
import ../state/document { Details }
import ../views/schedule
import ../views/verdict
import ../words
import ./figure_table { FigureTable }
import ./tables { Cell, Figures }

pub view Report(details: Details, survey: Survey) {
  <article class="paper">
    <Heading details={details} house={survey.house}/>
    <div class="sides">
      for stage in Stage.all { <verdict.Summary survey={survey} stage={stage}/> }
    </div>
    <section>
      <FigureTable figures={tables.results(survey)}/>
      <p class="note">
        "A score is the credited strength over the demand, and has to be at least 1.00. The balance is the eccentricity ratio, and has to be at most {words.thousandths(balance_limit)}. Past that, the credit falls by 1% for each {words.thousandths(credit_step)}, down to {least_credit}%."
      </p>
    </section>
    <Scope survey={survey} notes={details.notes}/>
    <Plans survey={survey}/>
    <section>
      <FigureTable figures={tables.balance_working(survey)}/>
      <p class="note">
        "Lengths are in millimeters, from the floor's south side for east–west walls, and from its west side for north–south walls. The balance is the offset over the elastic radius, which is √(the floor's stiffness against twisting ÷ its stiffness in that direction)."
      </p>
    </section>
    <section>
      <FigureTable figures={tables.area_working(survey)}/>
      <p class="note">
        "Lengths are in millimeters. Cut-outs, walls and centers are all measured from the sides of their own floor's rectangle."
      </p>
    </section>
    <section>
      <FigureTable figures={tables.demand_working(survey)}/>
      <p class="note">
        "A floor's weight is its area × (the roof + {words.demand(wall_top_weight)} kN/m² of wall tops). The ground floor also carries any upper floor's area × {words.demand(upper_floor_weight)} kN/m². Each is spread evenly over its own area."
      </p>
    </section>
    <section class="long">
      <FigureTable figures={wall_table(survey)}/>
      <p class="note">
        "x is measured from the floor's west side, and y from its south side. Strengths and scores are rounded down, and demands and balances up."
      </p>
    </section>
    <Basis/>
  </article>
}

fn size_of(outline: Outline) -> Text {
  count = outline.cut_outs.size
  less = if count == 0 { "" } else { " less {count.with_noun("cut-out", "cut-outs")}" }
  "{outline.width.with_commas()} × {words.millimeters(outline.depth)}{less}, {words.area(outline.area())}"
}

view Heading(details: Details, house: House) {
  <header>
    <p class="kicker">"Bracing survey, for an engineer's review"</p>
    <h2>
      if details.name.is_blank() { "Unnamed house" } else { {details.name} }
    </h2>
    <dl>
      <Fact name="Address" text={details.address}/>
      <Fact name="Surveyed by" text={details.surveyor}/>
      <Fact name="Surveyed on" text={details.date.map(day => locale.date(day)) else ""}/>
      <Fact name="Ground floor" text={size_of(house.ground)}/>
      if house.upper is some(upper) {
        <Fact name="Upper floor" text={size_of(upper.outline)}/>
        <Fact
          name="Set back"
          text="{upper.corner.x.with_commas()} from west, {upper.corner.y.with_commas()} from south"
        />
      }
    </dl>
  </header>
}

view Fact(name: Str, text: Str) {
  <div>
    <dt>{name}</dt>
    <dd>
      if text.is_blank() { "–" } else { {text} }
    </dd>
  </div>
}

// A line for the roof, and one for each kind of work with the walls that get it.
fn work_lines(survey: Survey) -> List<Text> {
  var lines = List<Text>(), walls_by_work = Map<Text, List<Wall>>()
  (old_roof, new_roof) = (survey.house.roof, survey.house.roof_at(:after))
  if new_roof != old_roof {
    lines.push("Roof: Replace {old_roof.label.lower_ascii()} with {new_roof.label.lower_ascii()}")
  }

  for wall in survey.walls {
    if wall.has_work() {
      walls_by_work.get_or_insert(words.work(wall.origin), []).push(wall)
    }
  }

  for work, walls in walls_by_work { lines.push("{words.wall_names(walls)}: {work}") }
  lines
}

view Scope(survey: Survey, notes: Str) {
  live unseen = survey.uninspected(:before)

  <div class="sides">
    <section class="work">
      <h3>"Proposed work"</h3>
      if not survey.has_work() { <p>"None."</p> }
      <ul>
        for line in work_lines(survey) { <li>{line}</li> }
      </ul>
    </section>
    <section class="remarks">
      <h3>"From the inspection"</h3>
      if not @unseen.is_empty() {
        <p>"Not fully inspected, and given no strength as found: {words.wall_names(@unseen)}."</p>
      } else if not survey.walls.is_empty() {
        <p>"Every existing wall that's listed was inspected."</p>
      }
      if not notes.is_blank() { <p class="notes">{notes}</p> }
    </section>
  </div>
}

view Plans(survey: Survey) {
  <section>
    <h3>"Plans"</h3>
    <div class="sides">
      for level in survey.house.levels() {
        for stage in Stage.all {
          <figure>
            <figcaption>"{words.floor(level)}, {stage.name}"</figcaption>
            <drawing.Plan survey={survey} level={level} stage={stage}/>
          </figure>
        }
      }
    </div>
    <drawing.Legend stage={:after} has_two_floors={survey.house.has(:upper)}/>
  </section>
}

fn wall_table(survey: Survey) -> Figures {
  columns = schedule.columns(:after)
  Figures {
    title: "Wall schedule",
    headings: columns.map(column => column.label),
    word_columns: columns.count(column => not column.numeric),
    rows: schedule.rows(survey, :after).map(row => {
      columns.map(column => Cell { text: schedule.cell_text(row, column.field) })
    }),
  }
}

view Basis() {
  <section>
    <FigureTable figures={tables.constructions()}/>
    for line in tables.other_coefficients() { <p class="note">{line}</p> }
    <p class="note">
      "These coefficients are samples, and this survey is not a certified seismic diagnosis. It takes each floor to be rigid, whatever its shape, and leaves out the foundations and any strength in walls that have openings."
    </p>
  </section>
  <section class="review">
    <h3>"Engineer's review"</h3>
    <div class="signatures">
      <span>"Name"</span><span>"License number"</span><span>"Date"</span><span>"Seal"</span>
    </div>
  </section>
}
