# Mistakes for plant_mistakes.py. Each has a file in site/src and a name, and then the code as it
# is and as it would be. A \n stands for a line break.

# These five once got past both the tests and the proofs.

report/tables.stet: a strong but lopsided row passes in the report
- => "Lopsided"
+ => "Passes"

rules/survey.stet: new walls aren't work
- @walls.any(wall => wall.has_work())
+ @walls.any(wall => wall.has_work() and wall.origin is not :added(_))

views/verdict.stet: a lopsided verdict has the tone of a pass
- :stronger_but_lopsided or :lopsided => "bad"
+ :stronger_but_lopsided or :lopsided => "good"

views/caveats.stet: the caveat leaves out the upper floor
- doubt_caveat(survey.uninspected(stage)
+ doubt_caveat(survey.uninspected(stage).filter(wall => wall.place.level == :ground)

rules/coefficients.stet: gypsum board is ten times as stiff
- | 1100          | 200 
+ | 1100          | 2000

# The first build's own mistakes weren't kept. These are what the tests that it then added aim at.

views/gauges.stet: the score's bar has the wrong scale
- min(score * 100 / top_score, 100)
+ min(score * 100 / passing_score, 100)

views/gauges.stet: the balance's threshold is marked in the wrong place
- ratio_share(:measured(balance_limit))
+ ratio_share(:measured(2 * balance_limit))

views/verdict.stet: a lean to the east is called west
- :y | true  => "east"
+ :y | true  => "west"

plan/drawing.stet: the plan marks only a lean to the north or south
- @balances.has(:failing)
+ @balances[0] == :failing

plan/editor.stet: a context menu doesn't end a drag
- on.contextmenu={dragging.cancel()}
+

report/report.stet: a wall that's replaced unseen isn't listed as uninspected
- survey.uninspected(:before)
+ survey.uninspected(:after)

views/wall_panel.stet: correcting a finding drops the work
- :existing(value, work))
+ :existing(value, if work == :remove { work } else { :keep }))

# The rules.

rules/coefficients.stet: zone 0.9 has the factor of 0.7
- "Z = 0.9"  | 90
+ "Z = 0.9"  | 70

rules/coefficients.stet: a short cross brace counts
- | 960            | shortest_brace
+ | 960            | shortest_panel

rules/wall.stet: a repair makes a mud wall plywood
- ..try finding.build(),
+ ..try Finding { ..finding, construction: if finding.construction == :mud { :plywood } else { finding.construction } }.build(),

rules/wall.stet: a demolished wall keeps its stiffness
- pub fn Wall.stiffness(self, stage: Stage) -> u32 {
+ pub fn Wall.stiffness(self, stage: Stage) -> u32 { (if @origin is :existing(_, :remove) { @rigidity(:before) } else { @rigidity(stage) }) }\nfn Wall.rigidity(self, stage: Stage) -> u32 {

rules/wall.stet: a demolition isn't work
- @origin is not :existing(_, :keep) }
+ @origin is not :existing(_, :keep | :remove) }

rules/survey.stet: a new roof isn't work
- @house.roof_at(:after) != @house.roof or @walls
+ @walls

rules/house.stet: the upper floor may overhang to the north
- upper.corner.y + upper.outline.depth > @ground.depth
+ upper.outline.depth > @ground.depth

rules/shape.stet: a north-south wall's line may be off a narrow floor
- if axis == :x { @depth } else { @width }
+ if axis == :x { @depth } else { max(@width, @depth) }

rules/load.stet: the upper floor's demand ignores the new roof when it's heavier
- weight = @load(level, stage).weight
+ weight = if level == :upper { min(@load(level, stage).weight, @load(level, :before).weight) } else { @load(level, stage).weight }

rules/survey.stet: north-south walls may be side by side within a post's width
- (a.line - b.line).abs() < post_width
+ (a.line - b.line).abs() < (if a.axis == :x { post_width } else { 1 })

rules/survey.stet: a wall on the upper floor can't be changed
- @check_room(changed.place, changed.number)
+ @check_room(changed.place, if changed.place.level == :ground { changed.number } else { none })

rules/assessment.stet: an unbraced house with walls has no verdict
- wall => wall.is_listed(stage)
+ wall => wall.is_listed(stage) and not wall.is_uninspected(stage)

rules/advice.stet: a suggestion may unbalance the upper floor
- if excess(then) > excess(found) {
+ if found.level == :ground and excess(then) > excess(found) {

# What the page shows.

views/verdict.stet: the reasons leave out a floor that's strong but lopsided
- assessment.failing_checks(survey, stage)
+ assessment.failing_checks(survey, stage).filter(it => not 100 <= it.score <= 150)

views/verdict.stet: the flag is about the ground floor alone
- if @flag is some(verdict) {
+ if @flag is some(verdict) and survey.walls_on(:upper, :after).all(it => not it.has_work()) {

views/caveats.stet: the caveat miscounts
- "{uninspected.size} walls aren't
+ "{uninspected.size - 1} walls aren't

views/verdict.stet: a lopsided verdict has the mark of a pass
- <Icon name={icons.triangle_alert}/>
+ <Icon name={icons.circle_check}/>

views/verdict.css: the tone of a failure is green
- [data-tone="bad"] { --tone: var(--bad); }
+ [data-tone="bad"] { --tone: var(--good); }

views/gauges.css: a failing gauge is green
- .gauge.failing { --tone: var(--bad); }
+ .gauge.failing { --tone: var(--good); }

views/gauges.stet: the balance's gauge passes when the score does
- judgment={balance}
+ judgment={if found.is_strong_enough() { :passing } else { balance }}

views/gauges.stet: a failing gauge is read out as a pass
- aria-label="fails"
+ aria-label="passes"

report/tables.stet: a strong but lopsided row isn't marked in the report
- is_failing: not found.has_good_figures()
+ is_failing: not found.is_strong_enough()

report/tables.stet: the working doesn't mark a balance that's over the limit
- radius),\n      cell(words.ratio(found.balance), is_failing: not found.is_balanced()),
+ radius),\n      cell(words.ratio(found.balance)),

report/tables.stet: the working prints the zone for the soil
- words.hundredths(building.soil.factor)
+ words.hundredths(building.zone.factor)

report/report.stet: the report leaves out the upper floor's uninspected walls
- survey.uninspected(:before)
+ survey.uninspected(:before).filter(wall => wall.place.level == :ground)

report/report.stet: the report's plan of the upper floor leaves out the work
- <drawing.Plan survey={survey} level={level} stage={stage}/>
+ <drawing.Plan survey={survey} level={level} stage={if level == :upper { :before } else { stage }}/>

words.stet: a wall whose decay wasn't seen is called sound
- "decay not inspected"
+ "sound"

views/guide.stet: the walls still to inspect leave out one that's to be replaced
- survey.uninspected(:before)
+ survey.uninspected(:after)

plan/drawing.stet: an uninspected wall that's repaired is drawn as repaired
- if wall.is_uninspected(stage) { return :unseen }
+ if wall.is_uninspected(stage) and wall.origin is not :existing(_, :repair) { return :unseen }

views/wall_panel.stet: choosing the work for a wall forgets its decay
- :existing(finding, value))
+ :existing(Finding { ..finding, decay: if finding.decay is none { none } else { :sound } }, value))

views/wall_panel.stet: the choice of new joints is ignored
- Design { ..design, joints: value }
+ Design { ..design, joints: if value == :plates { value } else { :hold_downs } }

views/floors_form.stet: a large setback from the south is cut short
- y: read_length(@from_south, "setback", 0, longest_side),
+ y: min(read_length(@from_south, "setback", 0, longest_side), 1820),

state/commands.stet: the keyboard's redo undoes
- :redo => document.redo()
+ :redo => document.undo()

state/dragging.stet: a wall that's being drawn as found is counted as new plywood
- edits.new_origin(workspace.stage))
+ if workspace.stage == :before { :existing(wall.Finding { construction: :plywood, joints: :plates, decay: :sound }, :keep) } else { edits.new_origin(:after) })

state/dragging.stet: a wall that's drawn on the upper floor lands on the ground floor
- destination(ended, @floor, workspace.level)
+ destination(ended, @floor, :ground)

views/place_form.stet: a wall that's moved by its form drops to the ground floor
- @entry.place(wall.place.level)
+ @entry.place(:ground)

../style.css: the flag is hidden on a phone
- .masthead .flag { flex: 1 0 100%;
+ .masthead .flag { display: none; flex: 1 0 100%;

../style.css: the verdicts aren't printed
- .masthead { display: none; }
+ .masthead, .verdict { display: none !important; }

report/report.stet: the report says that every wall was inspected when none was
- if not @unseen.is_empty() {
+ if not @unseen.is_empty() and @unseen.size < survey.walls.size {

report/report.stet: the report says that there's no work when there's only a new roof
- if not survey.has_work() { <p>
+ if not survey.walls.any(wall => wall.has_work()) { <p>

words.stet: a floor that's free to twist has a balance of 0.000
- "over 9.999"
+ "0.000"

views/gauges.stet: an unbraced floor has an empty balance bar
- top_ratio, 100) } else { 100 }
+ top_ratio, 100) } else { 0 }

rules/balance.stet: the credit falls too slowly
- .ceil_div(credit_step))
+ .ceil_div(credit_step + 1))

rules/survey.stet: the last ten wall numbers are never used
- for number in 1..=most_walls {
+ for number in 1..=most_walls - 10 {

rules/load.stet: the center of weight ignores the setback from the south when it's large
- (corner.y + storey.center.y)
+ (min(corner.y, 6000) + storey.center.y)

# What keeps a person's work.

views/toolbar.stet: a saved file leaves out the heading and the notes
- Document { details: document.details, survey
+ Document { details: document.Details {}, survey

state/document.stet: notes are replaced without asking
- @store.value == example_document() or
+ @survey == example_document().survey or

state/document.stet: a house with no walls yet is replaced without asking
- @store.value == blank(@details.date)
+ @survey.walls.is_empty()

state/document.stet: only twenty changes can be undone
- max_steps: 200
+ max_steps: 20

state/document.stet: a save that fails isn't reported
- area: :unsent,
+ area: :unsent, shows_notice: false,

state/dragging.stet: any mouse button starts a drag
- event.button != 0 or @drag
+ @drag

report/report.css: the plans and the wall schedule aren't printed
- .paper > :not(.long) { break-inside: avoid; }
+ .long, figure { display: none; }

# The center of stiffness and the elastic radius. The first once got past the tests and the proofs.

rules/balance.stet: the center stops at 10 m
- at: (2 * own.moment + own.stiffness) / (2 * own.stiffness),
+ at: min((2 * own.moment + own.stiffness) / (2 * own.stiffness), 10_000),

rules/balance.stet: the elastic radius stops at 5 km
- radius: ((4 * Int(square)).isqrt() + 1) / 2,
+ radius: min(((4 * Int(square)).isqrt() + 1) / 2, 5_000_000),

rules/assessment.stet: the offset of the center stops at 10 m
- (try @center).at - @load.center.across(@axis)
+ min((try @center).at - @load.center.across(@axis), 10_000)

report/tables.stet: the report's center stops at 25 m
- length_cell(found.center?.at)
+ length_cell(found.center.map(it => min(it.at, 25_000)))

plan/drawing.stet: the plan's center stops at 10 m
- translate({frame.x(east.at)}
+ translate({frame.x(min(east.at, 10_000))}

# Walls in doubt, and files that leave something out.

rules/doubt.stet: a demolished short wall is still in doubt
- wall.place.length < shortest_panel and wall.is_standing(stage)
+ wall.place.length < shortest_panel and wall.is_listed(stage)

views/gauges.stet: the gauges show the doubt as found
- judge_balance(survey, found.level, found.axis, stage)
+ judge_balance(survey, found.level, found.axis, :before)

views/caveats.stet: the doubts leave out the upper floor's short walls
- remedies(survey.uninspected(stage), doubt.end_to_end(survey, stage)
+ remedies(survey.uninspected(stage), doubt.end_to_end(survey, stage).filter(wall => wall.place.level == :ground)

views/suggestion.stet: the suggestion names the walls in doubt as found
- stage={:after}
+ stage={:before}

state/document.stet: a file may leave out its zone
- zone: Zone,
+ zone: Zone = :z10,

# Cut-outs. Most are at sizes or in places that no example has.

rules/shape.stet: the sixth cut-out is weighed as floor, if it's large
- @cut_outs.sum(cut => cut.area())
+ @cut_outs.sum(cut => if @cut_outs.size == 6 and cut.width > 20_000 { 0 } else { cut.area() })

rules/shape.stet: a wall may follow a south side that a narrow cut-out has taken
- (near < line or near == 0)
+ (near < line or (near == 0 and cut.width != 456))

rules/house.stet: the upper floor may hang over a far cut-out
- west < east and south < north and not
+ west < east and below.x < 27_000 and south < north and not

rules/load.stet: a cut-out upstairs alone gets the rounding for rectangles
- are_rectangles = ground.cut_outs.is_empty() and upper.outline.cut_outs.is_empty()
+ are_rectangles = ground.cut_outs.is_empty()

views/cut_out_fields.stet: a cut-out doesn't follow a shallower floor
- outline.resize_cut_out(cut, width, depth)
+ outline.resize_cut_out(cut, width, max(depth, outline.depth))

views/cut_out_fields.stet: a cut-out doesn't follow a deeper floor
- outline.resize_cut_out(cut, width, depth)
+ outline.resize_cut_out(cut, width, min(depth, outline.depth))

report/tables.stet: the report lists only a floor's first three cut-outs
- for i, cut in outline.cut_outs {
+ for i, cut in outline.cut_outs[..min(outline.cut_outs.size, 3)] {

state/document.stet: a misspelled cut-out is skipped in a file
- json.decode_strict<Document>(text)
+ json.decode_strict<Document>(text, ignores_unknown_names: true)

rules/survey.stet: a split's second piece starts a millimeter late on a long wall
- start: place.start + first_length, length: place.length - first_length
+ start: place.start + first_length + place.length / 20_000, length: place.length - first_length - place.length / 20_000

rules/survey.stet: a split that's refused for want of a number shortens the wall
- second_number = @unused_number()
+ @walls[index].place.length = first_length\n  second_number = @unused_number()

rules/splitting.stet: a split may leave a short piece of a brace that's to be demolished
- :existing(found, _) if found.construction?.is_brace()
+ :existing(found, work) if work != :remove and found.construction?.is_brace()

views/split_form.stet: a split offers half rounded up
- wall.place.length / 2
+ (wall.place.length + 1) / 2

plan/drawing.stet: the report's plans don't show a split
- <Joins frame={@own} walls={@walls}/>
+ <Joins frame={@own} walls={@walls.filter(wall => wall.has_work())}/>

plan/names.stet: a split wall's names stay beside a recess's
- room(label, fixed) == most
+ wall.place.length <= 910 or room(label, fixed) == most

plan/names.stet: a name that moves aside may cover the ruler
- .map(mark => mark.figure)
+ .filter(mark => mark.at == 0).map(mark => mark.figure)

views/caveats.stet: the verdict leaves out the upper floor's walls that are too short
- uncounted.too_short(survey, stage)
+ uncounted.too_short(survey, stage).filter(wall => wall.place.level == :ground)

views/refused_entry.stet: a wall's refused entry reaches another survey's wall in the same place
- restart on saved, document.edition
+ restart on saved

views/floors_form.stet: a refused entry loses its depth when the upper floor comes or goes
- @keeper.keep_through(
+ @ground.depth = house.ground.depth\n    @keeper.keep_through(

views/refused_entry.stet: a refused entry's notice times out in a hidden tab
- { 5s } else { 0s }
+ { 5s } else { 10s }
