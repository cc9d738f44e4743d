// How the page words a change that the survey's rules have refused.
import widgets/toasts
import ../rules/shape { Flaw, most_cut_outs, narrowest_strip, shortest_cut }
import ../rules/splitting { LeastPiece }
import ../rules/survey { Refusal }
import ../rules/wall { WallNumber, most_walls }
import ../words
import ./document
import ./workspace

// This is for a change that has no form to show the reason in.
pub fn warn(refusal: Refusal) { toasts.show(explain(refusal), kind: :error) }

pub fn explain(refusal: Refusal) -> Text {
  match refusal {
    :outside_floor => "That would put the wall outside the floor."
    :in_cut_out(moving) =>
      "That would put {moving.map(words.wall_name) else "the wall"} where the floor is cut out."
    :overlaps(number) => explain_overlap(number)
    :too_many_walls => "A survey holds up to {most_walls} walls."
    :no_such_wall => "That wall has been deleted."
    :overhang => "The upper floor has to be within the ground floor."
    :over_cut_out => "The upper floor can't overhang a cut-out of the ground floor."
    :strands(number) =>
      "That would leave {words.wall_name(number)} outside its floor. Move or delete it first."
    :cuts_wall(number) => "That would leave {words.wall_name(number)} where its floor is cut out. Move or delete it first."
    :flawed(level, flaw) => "{words.floor(level)}: {rule_against(flaw)}."
    :too_short_to_split(least) => "This wall is too short to split. {rule_for_pieces(least)}"
    :short_first_piece(least) => "The first piece is too short. {rule_for_pieces(least)}"
    :short_second_piece(least, longest) => "That leaves too short a second piece. {rule_for_pieces(least)} The first can be up to {words.millimeters(longest)}."
  }
}

fn rule_for_pieces(least: LeastPiece) -> Text {
  why = match least {
    :any_wall => "a shorter wall counts for nothing"
    :brace =>
      "the wall is a brace, as found or after the work, and a shorter brace counts for nothing"
    :unrecorded => "the wall's construction isn't recorded, and it may be a brace"
  }

  "Each piece has to be at least {words.millimeters(least.length)}, since {why}."
}

fn rule_against(flaw: Flaw) -> Text {
  strip = words.millimeters(narrowest_strip)
  match flaw {
    :too_many => "a floor can have up to {most_cut_outs} cut-outs"
    :too_small => "a cut-out has to be at least {words.millimeters(shortest_cut)} each way"
    :outside => "a cut-out has to be within the floor's rectangle"
    :reaches_no_side => "a cut-out has to reach one side, or two sides that meet"
    :reaches_opposite_sides => "a cut-out can't reach two opposite sides"
    :near_a_side => "a cut-out has to be at least {strip} from each side that it doesn't reach"
    :near_another => "cut-outs have to be at least {strip} apart, either east–west or north–south"
  }
}

fn explain_overlap(number: WallNumber) -> Text {
  name = words.wall_name(number)
  is_proposed = document.survey.wall(number)?.origin is some(:added(_))
  match (workspace.stage, is_proposed) {
    (:before, true) => "That would overlap {name}, a new wall in the proposal."
    (:after, false) =>
      "That would overlap {name}. To put a new wall there, select {name} and replace it."
    else => "That would overlap {name}."
  }
}
