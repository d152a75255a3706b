import ./cards { dies, spreads_over, sprouts }
import ./situation { Count }

fn ferns(counts: [Count]) -> Text { condition(Condition { counted: :ferns, counts }) }

test "counts are put as a person would say them" {
  expect ferns([0]) == "no ferns"
  expect ferns([1]) == "exactly 1 fern"
  expect ferns([3, 2, 3]) == "2 or 3 ferns"
  expect ferns([2, 3, 4]) == "2 to 4 ferns"
  expect ferns([0, 1]) == "at most 1 fern"
  expect ferns([5, 6]) == "at least 5 ferns"
  expect ferns([0, 2, 6]) == "0, 2 or 6 ferns"
  expect ferns([0, 1, 2, 3, 4, 5, 6]) == "any number of ferns"
  expect ferns([]) == "… ferns"
}

fn all_choices() -> List<List<Count>> {
  var choices: List<List<Count>> = [[]]
  for count in 0..=6 { choices = choices + choices.map(choice => choice + [count]) }
  choices
}

test "no two choices of counts read the same" {
  expect Set.of(all_choices().map(choice => ferns(choice))).size == 128
}

// Whether a player would take a phrase such as "at most 2 ferns" to include this count.
fn includes_count(phrase: Str, count: Int) -> Bool {
  numbers = phrase.replace(",", "").words().list().filter_map(word => word.to_int())
  if phrase.starts_with("no ") { return count == 0 }
  if phrase.starts_with("any number ") { return true }
  if phrase.starts_with("at most ") { return count <= numbers[0] }
  if phrase.starts_with("at least ") { return count >= numbers[0] }
  if phrase.contains(" to ") { numbers[0] <= count <= numbers[1] } else { numbers.has(count) }
}

test "every choice of counts is put in words that mean just those" {
  for counts in all_choices() {
    for count in 0..=6 {
      here = Situation { center: :bare, ferns: count }
      expect includes_count(ferns(counts), count)
        == Condition { counted: :ferns, counts }.holds(here)
    }
  }
}

test "cards and clues" {
  law = spreads_over(:bell, :fern).beside([1], :bells).beside([0], :puffs)
  expect card(law) == "Emberbell spreads over a fern beside exactly 1 bell and no puffs."
  expect clue(law) == "Emberbell spreads over a fern. Count the bells and puffs."
  expect card(sprouts(:fern).beside([2], :ferns)) == "Ashfern sprouts beside exactly 2 ferns."
  expect card(dies(:puff)) == "Smokepuff dies everywhere."
}

test "findings" {
  expect setting(Situation { center: :puff }) == "Smokepuff beside no plants"
  expect setting(Situation { center: :bare, ferns: 2, bells: 1, puffs: 3 })
    == "Bare ground beside 2 ferns, 1 bell and 3 puffs"
  expect Cell.all.map(after => fate(:fern, after))
    == ["Dies", "Waits", "Emberbell spreads over it", "Smokepuff spreads over it"]
  expect fate(:bare, :bare) == "Stays bare" and fate(:bare, :bell) == "Emberbell sprouts"
}

test "a clue names each kind once, even if a shared burn's law counts it twice" {
  twice = cards.dies(:puff).beside([1, 2], :bells).beside([0], :ferns).beside([2, 3], :bells)
  expect clue(twice) == "Smokepuff dies. Count the bells and ferns."
}
