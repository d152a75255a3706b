// The cards and burns that tests have in common.
import ./cards { Card, Theory, dies, sprouts }
import ./sharing { SharedBurn }

// These are Cinder Flat's laws.
pub const fern_sprouts = sprouts(:fern).beside([2], :ferns)
pub const bell_sprouts = sprouts(:bell).beside([3, 4, 5, 6], :ferns)
pub const puff_dies = dies(:puff).beside([0], :plants)

pub const puff_sprouts = sprouts(:puff).beside([1], :bells).beside([0], :ferns)
pub const fern_dies = dies(:fern).beside([3, 4, 5, 6], :ferns)

// This does all that `fern_sprouts` does, and contends with `bell_sprouts` beside three ferns.
pub const eager_fern_sprouts = sprouts(:fern).beside([2, 3], :ferns)

pub const odd_name = "Łąka po pożarze 火 <b>&amp; #1? 100% 🌱"

pub fn shared(name: Str, laws: [Card]) -> SharedBurn {
  sharing.share(name, Theory { cards: laws }) catch flaw { panic("{flaw.message}") }
}

pub fn two_step() -> SharedBurn { shared("Two Step", [fern_sprouts, puff_sprouts, fern_dies]) }

pub fn meadow() -> SharedBurn { shared(odd_name, [bell_sprouts, eager_fern_sprouts]) }
