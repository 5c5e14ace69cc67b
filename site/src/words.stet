// What the page says about clues, hints and measurements.
import ./measurement { Measurement }
import ./rules/clues { Clue }
import ./rules/deduction { Deduction }
import ./rules/demands { largest_garden, smallest_garden }
import ./rules/grid { Cell }
import ./rules/groups { Group }
import ./rules/hints { Hint }
import ./rules/reef { Reef }
import ./species { name_of }

pub data Advice { title: Text, detail: Text }

pub fn describe(clue: Clue) -> Text {
  match clue {
    :border(near, far) => "the border between {name_of(near.fish)} and {name_of(far.fish)}"
    :dispute(_, first, second) => "the cell that {name_of(first)} and {name_of(second)} dispute"
    :garden(patch, size) => "{name_of(patch.fish)}’s garden of {size}"
  }
}

// What a clue tells the player.
pub fn meaning(clue: Clue) -> Text {
  match clue {
    :border(near, far) => "{name_of(near.fish)} and {name_of(far.fish)} are each the same number of steps from their own side of this border."
    :dispute(_, first, second) =>
      "{name_of(first)} and {name_of(second)} are the nearest fish to this cell, and they tie."
    :garden(patch, size) => "This cell is one of the {size} in {name_of(patch.fish)}’s garden."
  }
}

pub fn explain(reef: Reef, hint: Hint) -> Advice {
  name = name_of(hint.fish())
  match hint {
    :ruled_out(step, open) => Advice {
      title: "{step.ruled_out.size.with_noun("home", "homes")} ruled out for {name}",
      detail: reason(reef, step, open),
    }
    :reopened(_, _, steps) => Advice {
      title: "One cross too many for {name}",
      detail: "You had crossed out {name}’s real home. It’s {steps_text([steps])} from the outlined cell, so the crosses on that ring have been rubbed out.",
    }
    :lifted(_) => Advice {
      title: "{name} has been taken back",
      detail: "It was in a home that’s crossed out, and the cross is right.",
    }
  }
}

fn reason(reef: Reef, step: Deduction, open: [List<Cell>]) -> Text {
  (fish, cell, example) = (step.demand.fish, step.demand.cell, step.ruled_out[0])
  name = name_of(fish)
  struck = if step.ruled_out.size == 1 { "The red home is" } else { "The red homes are" }
  others = if step.ruled_out.size == 1 { "" } else { " No other red home fits either." }
  match step.demand.need {
    :own_side(across) => "{name} has to be nearer to its own side of this border than to {name_of(across.fish)}’s side. {struck} not, as the steps to each side show."
    :level_with(rival) => {
      rule = if rival.cell == cell {
        "tie for this cell"
      } else {
        "have to be equally far from their own sides of this border"
      }

      swims = steps_text(open[rival.fish].map(home => reef.steps(home, rival.cell)))
      "{name} and {name_of(rival.fish)} {rule}. For {name_of(rival.fish)} that can only be {swims}, so it’s the same for {name}."
    }
    :ahead_of(rival) => {
      most = open[rival].map(home => reef.steps(home, cell)).max() else panic("a rival has a home")
      "{name} has to reach the outlined cell before {name_of(rival)}, who needs at most {steps_text([most])}. {struck} too far."
    }
    :behind(rival) => {
      least = open[rival].map(home => reef.steps(home, cell)).min() else panic("a rival has a home")
      "{name} has to reach the outlined cell after {name_of(rival)}, who needs at least {steps_text([least])}. {struck} too close."
    }
    :at_most(size) => {
      owned = smallest_garden(reef, open, fish, example).size
      "{name}’s garden has {cells_text(size)}. From the outlined home, it would have at least the {owned} that are shaded.{others}"
    }
    :at_least(size) => {
      owned = largest_garden(reef, open, fish, example).size
      "{name}’s garden has {cells_text(size)}. From the outlined home, it could only have what’s shaded, which is {cells_text(owned)}.{others}"
    }
  }
}

// What a measurement calls one of the cells that it counts from. A side is named by its fish.
pub fn origin_name(measured: Measurement, origin: Cell) -> Text {
  side = measured.sides().first_where(it => it.cell == origin) else return "the center"
  "{name_of(side.fish)}’s side"
}

// Where a group's homes are, as in "6 or more steps from the center".
pub fn group_text(measured: Measurement, group: Group) -> Text {
  match group {
    :exactly(steps, origin) => "exactly {steps_text([steps])} from {origin_name(measured, origin)}"
    :or_fewer(steps, origin) => "{steps} or fewer steps from {origin_name(measured, origin)}"
    :or_more(steps, origin) => "{steps} or more steps from {origin_name(measured, origin)}"
    :nearer(side, _) => "nearer to {origin_name(measured, side)}"
    :equally_far(_, _) => "equally far from both sides"
  }
}

// How far away a fish's remaining homes are.
pub fn reach_text(distances: [Int]) -> Text {
  if distances.is_empty() { "no homes left" } else { steps_text(distances) }
}

fn cells_text(count: Int) -> Text { count.with_noun("cell", "cells") }

// Lists some distances in order, with long runs shortened, as in "1, 3 to 5 or 8 steps".
pub fn steps_text(distances: [Int]) -> Text {
  var parts = List<Text>(), next = 0
  for first in distances.sorted() {
    if first < next { continue }
    var last = first
    while distances.has(last + 1) { last += 1 }
    if last - first < 2 { last = first }
    parts.push(if last == first { "{first}" } else { "{first} to {last}" })
    next = last + 1
  }

  ending = parts.pop() else panic("there's at least one distance")
  if not parts.is_empty() { return "{parts.join(", ")} or {ending} steps" }
  if ending == "1" { "1 step" } else { "{ending} steps" }
}
