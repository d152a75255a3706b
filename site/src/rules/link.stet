// The code in a link, which holds a whole burn. Links and saves that are already out there rely on
// every detail of it, and on the order of `all_changes` and `Counted`, so none of that can change.
//
// A code is some bytes in base64, and then the CRC-32 of that text as eight hex digits. The bytes
// are the number of laws, the size of the name, four for each law, and the name. The two sizes give
// away any code that's cut short, and the CRC any that has one character changed.
import codec
import crc
import ./cards { Card, Condition, Counted, Theory, all_changes }
import ./sharing { SharedBurn }
import ./situation { all_counts }

const check_size = 8

pub fn code_for(burn: SharedBurn) -> Text {
  body = codec.base64_url(bytes_for(burn))
  body + crc.crc32(0, body).hex(check_size)
}

// This is none if the code is damaged.
pub fn burn_in(code: Str) -> SharedBurn? {
  // No burn has a second code, so none is opened by a code that wasn't made for it.
  claim if result is some(burn) { code_for(burn) == code }

  if code.size < check_size { return none }
  bytes = try codec.from_base64_exact(code.bytes[..code.size - check_size], codec.base64_url_safe)
  burn = try burn_from(bytes)
  if code_for(burn) == code { burn } else { none }
}

fn bytes_for(burn: SharedBurn) -> List<u8> {
  var bytes: List<u8> = [u8(burn.laws.cards.size), u8(burn.name.size)]
  for law in burn.laws.cards { bytes.put_be32(u32(number_for(law))) }
  bytes.extend(burn.name)
  bytes
}

fn burn_from(bytes: [u8]) -> SharedBurn? {
  law_count = Int(try bytes.first())
  name_start = 2 + 4 * law_count
  if bytes.size < name_start { return none }
  var laws = List<Card>()
  for i in 0..law_count { laws.push(law_from(try bytes.be32(2 + 4 * i))) }
  name = try bytes[name_start..].utf8()
  sharing.share(name, Theory { cards: laws }) catch _ { return none }
}

// A law's number has its change in the lowest place, and above that nine bits for each condition.
fn number_for(law: Card) -> Int {
  var conditions = 0
  for it in reverse law.conditions { conditions = conditions * 512 + bits_for(it) }
  conditions * all_changes.size
    + (all_changes.find(law.change) else panic("every change is listed"))
}

fn law_from(number: u32) -> Card {
  var conditions = List<Condition>(), rest = Int(number) / all_changes.size
  while rest > 0 {
    conditions.push(condition_from(rest % 512))
    rest /= 512
  }

  Card { change: all_changes[Int(number) % all_changes.size], conditions }
}

// Two bits say what's counted, and above those each count has one.
fn bits_for(condition: Condition) -> Int {
  Int(condition.counted) + condition.counts.sum(count => 4 << count)
}

fn condition_from(bits: Int) -> Condition {
  Condition {
    counted: Counted.all[bits % 4],
    counts: all_counts.filter(count => (bits & (4 << count)) != 0),
  }
}
