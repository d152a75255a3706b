// The cards and burns that the tests of sharing have in common. The letters are the ticket's.
import ./cards { Card, Theory, dies, sprouts }
import ./sharing { SharedBurn }

pub const card_f = sprouts(:fern).beside([2], :ferns)
pub const card_a = sprouts(:puff).beside([1], :bells).beside([0], :ferns)
pub const card_d = dies(:fern).beside([3, 4, 5, 6], :ferns)
pub const card_g = sprouts(:fern).beside([2, 3], :ferns)
pub const card_b = sprouts(:bell).beside([3, 4, 5, 6], :ferns)
pub const card_p = dies(:puff).beside([0], :plants)

pub const odd_name = "Łąka po pożarze 火 <b>&amp; #1? 100% 🌱"

pub fn shared(name: Str, laws: [Card]) -> SharedBurn {
  sharing.share(name, Theory { cards: laws }) catch flaw { panic("{flaw.message}") }
}

pub fn two_step() -> SharedBurn { shared("Two Step", [card_f, card_a, card_d]) }

pub fn meadow() -> SharedBurn { shared(odd_name, [card_b, card_g]) }
