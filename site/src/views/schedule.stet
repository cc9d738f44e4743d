// The table of walls, in which each has one row whatever is done to it.
import fields
import extra/data_table
import ../rules/survey { Survey }
import ../rules/wall { Stage, Wall }
import ../state/workspace
import ../words

pub data Row {
  number: Int,
  name: Text,
  floor: Text,
  direction: Text,
  position: Text,
  length: Int,
  found: Text,
  work: Text,
  before: Int,
  after: Int,
}

pub Row is fields.Fields

fn row_of(wall: Wall) -> Row {
  place = wall.place
  Row {
    number: wall.number,
    name: words.wall_name(wall.number),
    floor: words.floor(place.level),
    direction: words.direction(place.axis),
    position: "{place.axis.other().name} {place.line}, {place.axis.name} {place.start}–{place.end()}",
    length: place.length,
    found: if wall.origin is :existing(finding, _) { words.finding(finding) } else { "No wall" },
    work: words.work(wall.origin),
    before: wall.strength(:before),
    after: wall.strength(:after),
  }
}

pub fn rows(survey: Survey, stage: Stage) -> List<Row> {
  survey.walls.filter(wall => wall.is_listed(stage)).sorted_by(wall => wall.number).map(row_of)
}

pub fn columns(stage: Stage) -> List<data_table.Column> {
  all = [
    data_table.column("number", "Wall", also_shows: ["name"]),
    data_table.column("floor", "Floor"),
    data_table.column("direction", "Direction"),
    data_table.column("position", "Position, mm", sortable: false),
    data_table.column("found", "Found", cell_class: "wraps"),
    data_table.column("work", "Work", cell_class: "wraps"),
    data_table.column("length", "Length, mm", numeric: true),
    data_table.column("before", "Before, kN", numeric: true, searchable: false),
    data_table.column("after", "After, kN", numeric: true, searchable: false),
  ]
  all.filter(column => stage == :after or column.field is not "work" | "after")
}

// What a cell says. The numbers behind the cells are there to sort by.
pub fn cell_text(row: Row, field: Str) -> Text {
  match field {
    "number" => row.name
    "floor" => row.floor
    "direction" => row.direction
    "position" => row.position
    "length" => row.length.with_commas()
    "found" => row.found
    "work" => row.work
    "before" => words.strength(row.before)
    "after" => words.strength(row.after)
    else => panic("the schedule has no such column")
  }
}

pub view Schedule(survey: Survey, stage: Stage) {
  live table = data_table.table(rows(survey, stage), row => row.name, columns(stage))

  fn open(number: Int) {
    workspace.select(survey.walls.first_where(wall => wall.number == number) else return)
    Window.focus("panel")
  }

  <header>
    <h2>"Wall schedule"</h2>
    <data_table.Search table={@table} label="Search the walls"/>
  </header>
  <data_table.Table table={@table} label="Wall schedule" empty="There are no walls yet.">
    view cell(row, field) {
      if field == "number" {
        <button
          class="link row-link"
          aria-label="Edit {row.name}"
          aria-current={row.number == workspace.selected?.number}
          on.click={open(row.number)}
        >
          {row.name}
        </button>
      } else {
        {cell_text(row, field)}
      }
    }
  </data_table.Table>
  <data_table.Footer table={@table}/>
}
