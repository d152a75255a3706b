// Puts cards and findings into plain sentences.
import ./cards { Card, Change, Condition }
import ./situation { Cell, Situation, neighbor_count, plants }

pub fn card(it: Card) -> Text {
  if it.conditions.is_empty() { return "{change(it.change)} everywhere." }
  "{change(it.change)} beside {it.conditions.map(condition).join(" and ")}."
}

pub fn change(it: Change) -> Text {
  if it.from == :bare { return "{it.to.title} sprouts" }
  if it.to == :bare { return "{it.from.title} dies" }
  "{it.to.title} spreads over a {it.from.singular}"
}

fn condition(it: Condition) -> Text {
  noun = it.counted.singular
  counts =
    List.filled_by(neighbor_count + 1, n => n).filter(n => it.counts.any(count => count == n))
  least = counts.first() else return "… {noun}s"
  most = counts[counts.size - 1]
  if most == 0 { return "no {noun}s" }
  if least == most { return "exactly {amount(least, noun)}" }
  has_gaps = counts.size <= most - least
  if has_gaps { return "{series(counts.map(n => "{n}"), "or")} {noun}s" }
  if least == 0 and most == neighbor_count { return "any number of {noun}s" }
  if least == 0 { return "at most {amount(most, noun)}" }
  if most == neighbor_count { return "at least {amount(least, noun)}" }
  "{least} {if counts.size == 2 { "or" } else { "to" }} {most} {noun}s"
}

// A clue gives away everything about a law except its numbers.
pub fn clue(law: Card) -> Text {
  var counted = List<Text>()
  for it in law.conditions {
    if not counted.has(it.counted.name) { counted.push(it.counted.name) }
  }

  "{change(law.change)}. Count the {series(counted, "and")}."
}

pub fn setting(it: Situation) -> Text {
  present = plants.filter(plant => it.count(plant) > 0)
  if present.is_empty() { return "{it.center.title} beside no plants" }
  amounts = present.map(plant => amount(it.count(plant), plant.singular))
  "{it.center.title} beside {series(amounts, "and")}"
}

pub fn fate(before: Cell, after: Cell) -> Text {
  match (before, after) {
    (:bare, :bare) => "Stays bare"
    (:bare, _) => "{after.title} sprouts"
    (_, :bare) => "Dies"
    else => if before == after { "Waits" } else { "{after.title} spreads over it" }
  }
}

pub fn amount(count: Int, noun: Str) -> Text { count.with_noun(noun, "{noun}s") }

fn series(items: [Text], last_word: Str) -> Text {
  if items.size < 2 { return items.join("") }
  "{items[..items.size - 1].join(", ")} {last_word} {items[items.size - 1]}"
}
