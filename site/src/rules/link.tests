import random
import ./examples { bell_sprouts, eager_fern_sprouts, fern_sprouts, meadow, shared, two_step }

const alphabet = "ABCDEFGHIJKLMNOPQRSTUVWXYZabcdefghijklmnopqrstuvwxyz0123456789-_"

fn expect_round_trip(burn: SharedBurn) {
  code = code_for(burn)
  expect code.size <= 400 and code.bytes.all(it => alphabet.has(it))
  expect burn_in(code) == burn
}

// This has the most laws, conditions and bytes of name that a burn can.
fn largest() -> SharedBurn {
  any_number = all_counts
  laws = all_changes[4..].map(change => {
    card = Card { change, conditions: [] }
    card
      .beside([if change.to == :bell { 0 } else if change.to == :puff { 1 } else { 2 }], :ferns)
      .beside(any_number, :puffs)
      .beside(any_number, :plants)
  })

  shared("🌱".repeat(40), laws)
}

// Players have these in their links and saves. If this fails, put the format back.
test "a burn keeps its code" {
  expect code_for(two_step()) == "AwgAAADAAABgdAAAFoNUd28gU3RlcA774378a4"
  expect code_for(meadow())
    == "Ai0AABaEAAACQMWBxIVrYSBwbyBwb8W8YXJ6ZSDngasgPGI-JmFtcDsgIzE_IDEwMCUg8J-MsQc27d3eaa"
  expect code_for(largest()).starts_with("CKBf_9A0X__QNV__0DZf_9DHX__QaF__0Glf_9BqX__Qy_")
  expect code_for(largest()).ends_with("fjLE1c3c89d1")
}

test "the largest burn's code is short enough, and opens it" { expect_round_trip(largest()) }

test "every change, and every condition in each place on a card, comes back from its number" {
  for counted in Counted.all {
    for chosen in 1..128 {
      condition = Condition { counted, counts: all_counts.filter(it => (chosen >> it) % 2 == 1) }
      for change in all_changes {
        for before in 0..3 {
          law = Card {
            change,
            conditions: List.filled(before, eager_fern_sprouts.conditions[0]) + [condition],
          }

          expect law_from(number_for(law)) == law
        }
      }
    }
  }
}

// Few random cards all make a difference, so this keeps just those that leave the burn sound.
fn random_burn(name: Str, seed: Int) -> SharedBurn {
  var rng = random.new(seed), burn = shared(name, [fern_sprouts])
  for _ in 0..rng.below(16) {
    var card = Card { change: all_changes[rng.below(all_changes.size)], conditions: [] }
    for _ in 0..=rng.below(3) {
      card = card.beside(rng.sample(all_counts, 1 + rng.below(7)), Counted.all[rng.below(4)])
    }

    burn = sharing.share(name, Theory { cards: [card] + burn.laws.cards }) catch _ { continue }
  }

  burn
}

test "a code opens exactly the burn that was shared" (name: Text, seed: Int) {
  set_time_limit(2m)
  expect_round_trip(random_burn("{name.first_bytes(39)}!", seed))
}

test "a code that's cut short, added to or has any one character changed opens nothing" {
  set_time_limit(2m)
  code = code_for(each(two_step(), meadow()))
  for at in 0..code.size {
    expect burn_in(code[..at]) is none and burn_in(code[at + 1..]) is none
    for other in alphabet.chars {
      changed = "{code[..at]}{other}{code[at + 1..]}"
      expect changed == code or burn_in(changed) is none
    }
  }

  for other in alphabet.chars { expect burn_in("{code}{other}") is none }
}

// A code with a sound check, which the workshop may never have made.
fn sealed_code(bytes: [u8]) -> Text {
  body = codec.base64_url(bytes)
  body + crc.crc32(0, body).hex(8)
}

fn forged(name: [u8], laws: [Card]) -> Text {
  var bytes: List<u8> = [u8(laws.size), u8(name.size)]
  for law in laws { bytes.put_be32(number_for(law)) }
  sealed_code(concat([bytes, name]))
}

test "a code that holds a draft that couldn't be shared opens nothing" {
  expect burn_in(forged("Ash", [bell_sprouts, eager_fern_sprouts]))
    == shared("Ash", [bell_sprouts, eager_fern_sprouts])
  for name in ["", " ", " Ash", "W".repeat(41)] {
    expect burn_in(forged(name, [fern_sprouts])) is none
  }

  expect burn_in(forged([0xff], [fern_sprouts])) is none
  laws: List<Card> = each(
    [],
    [fern_sprouts] + largest().laws.cards,
    [cards.sprouts(:fern)],
    [fern_sprouts.beside([], :bells)],
    [fern_sprouts, eager_fern_sprouts],
  )
  expect burn_in(forged("Ash", laws)) is none
}

test "any text is either damaged, or the code of the burn that it opens" (
  text: Text,
  number: u32,
  rest: List<u8>,
) {
  var one_law: List<u8> = [1, 1]
  one_law.put_be32(number)
  for code in [text, sealed_code(rest), sealed_code(concat([one_law, "W"]))] {
    if burn_in(code) is some(burn) { expect code_for(burn) == code }
  }
}
