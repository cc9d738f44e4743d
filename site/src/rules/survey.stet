// A house and its walls. Other files can change a survey only through the functions here, each of
// which has to keep the claims below, and a saved survey that breaks one isn't read.
import json { Json }
import ./house { House }
import ./shape { Flaw }
import ./splitting { LeastPiece }
import ./wall { Level, Origin, Place, Stage, Wall, WallNumber, most_walls }

// Parallel walls that are closer together than a post is wide would be in the same wall.
pub const post_width = 105

pub fn overlap(a: Place, b: Place) -> Bool {
  spec are_side_by_side = a.level == b.level and a.axis == b.axis and -105 < a.line - b.line < 105
  spec shared_length = min(a.start + a.length, b.start + b.length) - max(a.start, b.start)
  claim result == (are_side_by_side and shared_length > 0)

  is_in_line = a.level == b.level and a.axis == b.axis and (a.line - b.line).abs() < post_width
  is_in_line and a.start < b.end() and b.start < a.end()
}

pub type Survey { pub readonly house: House, pub readonly walls: List<Wall> }
  claim not @house.has_flaw()
  claim not @house.has_overhang()
  claim every wall in @walls { @house.holds(wall.place) }
  // No wall is listed twice, and no stretch of wall is in two entries. So a new wall can't be drawn
  // over an old one and counted along with it.
  // allow(slow-guard): There are only 400 numbers, so a longer list soon fails.
  claim every i, a in @walls {
    every j, b in @walls {
      i == j or (a.number != b.number and not overlap(a.place, b.place))
    }
  }

pub Survey is Json

// This says the harm without `overlap`: no millimeter of a floor is braced twice in one direction.
pub proof fn no_stretch_is_counted_twice(survey: Survey, i: Size, j: Size, at: Int) {
  require i < j < survey.walls.size

  spec a = survey.walls[i].place
  spec b = survey.walls[j].place
  claim if a.level == b.level and a.axis == b.axis and a.line == b.line {
    not (a.start <= at < a.start + a.length and b.start <= at < b.start + b.length)
  }
}

// Each wall has a number of its own, and there are only so many numbers.
pub proof fn Survey.is_within_most_walls(self) {
  claim @walls.size <= most_walls

  pigeonhole_in_range(@walls, wall => wall.number, 1, most_walls + 1)
}

pub type Refusal =
  | outside_floor
  | in_cut_out(moving: WallNumber?)
  | overlaps(WallNumber)
  | too_many_walls
  | no_such_wall
  | overhang
  | over_cut_out
  | strands(WallNumber)
  | cuts_wall(WallNumber)
  | flawed(Level, Flaw)
  | too_short_to_split(LeastPiece)
  | short_first_piece(LeastPiece)
  | short_second_piece(LeastPiece, longest_first: Int)

fn check_floors(house: House) {
  claim fails == (house.has_flaw() or house.has_overhang())

  if house.ground.flaw() is some(flaw) { fail Refusal.flawed(:ground, flaw) }
  if house.upper?.outline.flaw() is some(flaw) { fail Refusal.flawed(:upper, flaw) }
  if house.is_over_a_cut_out() { fail Refusal.over_cut_out }
  if house.has_overhang() { fail Refusal.overhang }
}

pub fn Survey.new(house: House) -> Survey {
  claim fails == (house.has_flaw() or house.has_overhang())
  claim if succeeds { result.house == house and result.walls.is_empty() }

  check_floors(house)
  Survey { house, walls: [] }
}

pub fn Survey.wall(self, number: WallNumber) -> Wall? {
  @walls.first_where(wall => wall.number == number)
}

pub fn Survey.walls_on(self, level: Level, stage: Stage) -> List<Wall> {
  claim result == @walls.filter(wall => {
    wall.place.level == level and (stage == :after or wall.origin is :existing(_, _))
  })

  @walls.filter(wall => wall.place.level == level and wall.is_listed(stage))
}

// The walls that a reader has to be warned of, on every floor.
pub fn Survey.uninspected(self, stage: Stage) -> List<Wall> {
  claim result == @walls.filter(wall => wall.is_standing(stage) and wall.build(stage) is none)

  @walls.filter(wall => wall.is_uninspected(stage))
}

// The wall that's `moving` isn't in its own way.
spec fn Survey.has_room(self, place: Place, moving: WallNumber?) -> Bool {
  @house.holds(place)
    and every wall in @walls { wall.number == moving or not overlap(wall.place, place) }
}

// Fails if a wall can't go here.
fn Survey.check_room(self, place: Place, moving: WallNumber?) {
  claim succeeds == @has_room(place, moving)

  if @house.cuts(place) { fail Refusal.in_cut_out(moving) }
  if not @house.holds(place) { fail Refusal.outside_floor }
  for wall in @walls {
    if wall.number != moving and overlap(wall.place, place) { fail Refusal.overlaps(wall.number) }
  }
}

fn Survey.unused_number(self) -> WallNumber {
  claim succeeds == (@walls.size < most_walls)
  claim if succeeds {
    every wall in @walls { wall.number != result }
  }

  proof pigeonhole_in_range(@walls, wall => wall.number, 1, most_walls + 1)
  for number in 1..=most_walls {
    if @walls.all(wall => wall.number != number) { return number }
  }

  // Every number is taken, so there are as many walls as numbers.
  proof pigeonhole(range_list(1, most_walls + 1), it => it, @walls.map(wall => Int(wall.number)))
  fail Refusal.too_many_walls
}

fn Survey.index_of(self, number: WallNumber) -> Size {
  @walls.find_where(wall => wall.number == number) else fail Refusal.no_such_wall
}

pub fn Survey.add_wall(edit self, place: Place, origin: Origin) -> WallNumber {
  claim succeeds == ((old self).has_room(place, none) and old @walls.size < most_walls)
  claim @house == old @house
  claim if fails { @walls == old @walls }
  claim if succeeds {
    @walls == old @walls + [Wall { number: result, place, origin }]
  }

  @check_room(place, none)
  number = @unused_number()
  @walls.push(Wall { number, place, origin })
  number
}

// Puts this wall in place of the one that has its number.
pub fn Survey.change_wall(edit self, changed: Wall) {
  spec is_there = any wall in old @walls { wall.number == changed.number }
  claim succeeds == (is_there and (old self).has_room(changed.place, changed.number))
  claim @house == old @house and @walls.size == old @walls.size
  claim every i, wall in old @walls {
    @walls[i] == if succeeds and wall.number == changed.number { changed } else { wall }
  }

  index = @index_of(changed.number)
  @check_room(changed.place, changed.number)
  @walls[index] = changed
}

// Whether the two are just like the whole, and run from its start to its end with no gap or
// overlap.
pub spec fn are_pieces_of(whole: Wall, first: Wall, second: Wall) -> Bool {
  (at, a, b) = (whole.place, first.place, second.place)
  first.origin == whole.origin
    and second.origin == whole.origin
    and (a.level, a.axis, a.line) == (at.level, at.axis, at.line)
    and (b.level, b.axis, b.line) == (at.level, at.axis, at.line)
    and a.start == at.start
    and b.start == a.start + a.length
    and b.start + b.length == at.start + at.length
}

// The west or south piece keeps the wall's number. Returns the number of the other.
pub fn Survey.split_wall(edit self, number: WallNumber, first_length: Int) -> WallNumber {
  spec leaves_two_walls = any wall in old @walls {
    shortest = if splitting.needs_long_pieces(wall.origin) { 900 } else { 600 }
    wall.number == number and shortest <= first_length <= wall.place.length - shortest
  }

  claim succeeds == (leaves_two_walls and old @walls.size < 400)
  claim if fails { identical(self, old self) }
  claim @house == old @house
  claim if succeeds { @walls.size == old @walls.size + 1 }
  claim if succeeds {
    every i, wall in old @walls {
      if wall.number == number {
        (first, second) = (@walls[i], @walls[@walls.size - 1])
        first.number == number
          and first.place.length == first_length
          and second.number == result
          and are_pieces_of(wall, first, second)
      } else {
        @walls[i] == wall
      }
    }
  }

  // A split that cost a wall some of its stiffness could hide a lopsided house.
  claim if succeeds {
    every i, wall in old @walls {
      if wall.number == number {
        splitting.are_worth(wall, @walls[i], @walls[@walls.size - 1])
      }
    }
  }

  index = @index_of(number)
  whole = copy @walls[index]
  place = whole.place
  least = splitting.least_piece(whole.origin)
  longest_first = place.length - least.length
  if longest_first < least.length { fail Refusal.too_short_to_split(least) }
  if first_length < least.length { fail Refusal.short_first_piece(least) }
  if first_length > longest_first { fail Refusal.short_second_piece(least, longest_first) }
  second_number = @unused_number()

  rest = Place { ..place, start: place.start + first_length, length: place.length - first_length }
  @walls[index].place.length = first_length
  @walls.push(Wall { number: second_number, place: rest, origin: whole.origin })
  proof splitting.long_pieces_are_worth_the_whole(whole, @walls[index], @walls[@walls.size - 1])
  second_number
}

// Takes a wall off the survey, as if it had never been entered. Demolishing one is a kind of Work.
pub fn Survey.delete_wall(edit self, number: WallNumber) {
  claim @house == old @house
  claim @walls == (old @walls).filter(wall => wall.number != number)

  @walls.retain(wall => wall.number != number)
}

// A floor can't shrink or be cut away from under a wall.
pub fn Survey.change_house(edit self, house: House) {
  spec fits = not house.has_flaw()
    and not house.has_overhang()
    and every wall in old @walls { house.holds(wall.place) }
  claim succeeds == fits
  claim @house == if succeeds { house } else { old @house }
  claim @walls == old @walls

  check_floors(house)
  for wall in @walls {
    if house.cuts(wall.place) { fail Refusal.cuts_wall(wall.number) }
    if not house.holds(wall.place) { fail Refusal.strands(wall.number) }
  }

  @house = house
}

// Its walls go with it.
pub fn Survey.delete_upper_floor(edit self) {
  claim @house == House { ..old @house, upper: none }
  claim @walls == (old @walls).filter(wall => wall.place.level == :ground)

  @walls.retain(wall => wall.place.level == :ground)
  @house.upper = none
}

pub fn Survey.has_work(self) -> Bool {
  spec keeps_the_roof = @house.new_roof is none or @house.new_roof == @house.roof
  spec keeps_the_walls = every wall in @walls { wall.origin is :existing(_, :keep) }
  claim result == not (keeps_the_roof and keeps_the_walls)

  @house.roof_at(:after) != @house.roof or @walls.any(wall => wall.has_work())
}
