// The code in a link, which holds a whole burn. Links and saves that are already out there rely on
// every detail of it, and on the order of `all_changes` and `Counted`, so none of that can change.
//
// A code is some bytes in base64, and then the CRC-32 of that text as eight hex digits. The bytes
// are the number of laws, the size of the name, four for each law, and the name. The two sizes give
// away any code that's cut short, and the CRC any that has one character changed.
import codec
import crc
import ./cards { Card, Condition, Counted, Theory, all_changes }
import ./sharing { SharedBurn }
import ./situation { Count, all_counts, neighbor_count }

const check_size = 8

pub fn code_for(burn: SharedBurn) -> Text {
  claim result.size <= 400
  claim every it in result.bytes { it is 'a'..='z' | 'A'..='Z' | '0'..='9' | '-' | '_' }

  body = codec.base64_url(bytes_for(burn))
  body + crc.crc32(0, body).hex(check_size)
}

// This is none if the code is damaged.
pub fn burn_in(code: Str) -> SharedBurn? {
  // No burn has a second code, so none is opened by a code that wasn't made for it.
  claim if result is some(burn) { code_for(burn) == code }

  // Anyone can send the player any text.
  claim never panics

  if code.size < check_size { return none }
  bytes = try codec.from_base64_exact(code.bytes[..code.size - check_size], codec.base64_url_safe)
  burn = try burn_from(bytes)
  if code_for(burn) == code { burn } else { none }
}

// Every link opens the very burn that it was made for, so no two burns share one.
pub proof fn a_code_opens_its_burn(burn: SharedBurn) {
  claim if code_for(burn) returns code and burn_in(code) returns opened { opened == burn }

  bytes_read_back(burn)
}

fn bytes_for(burn: SharedBurn) -> List<u8> {
  claim result.size == 2 + 4 * burn.laws.cards.size + burn.name.size
  claim result[0] == burn.laws.cards.size
    and result[2 + 4 * burn.laws.cards.size..] == burn.name.bytes
  claim every i, law in burn.laws.cards { result.be32(2 + 4 * i) == number_for(law) }

  var bytes: List<u8> = [u8(burn.laws.cards.size), u8(burn.name.size)]
  for at, law in burn.laws.cards {
    invariant bytes.size == 2 + 4 * at and bytes[0] == burn.laws.cards.size
    invariant every i in 0..at { bytes.be32(2 + 4 * i) == number_for(burn.laws.cards[i]) }

    bytes.put_be32(number_for(law))
  }

  bytes.extend(burn.name)
  bytes
}

fn burn_from(bytes: [u8]) -> SharedBurn? {
  law_count = Int(try bytes.first())
  name_start = 2 + 4 * law_count
  if bytes.size < name_start { return none }
  name = try bytes[name_start..].utf8()
  sharing.share(name, laws_from(bytes, law_count)) catch _ { return none }
}

fn laws_from(bytes: [u8], law_count: Size) -> Theory {
  require 2 + 4 * law_count <= bytes.size
  claim result.cards.size == law_count
  claim every i, law in result.cards {
    bytes.be32(2 + 4 * i) is some(number) and law == law_from(number)
  }

  Theory {
    cards: List.filled_by(
      law_count,
      i => law_from(bytes.be32(2 + 4 * i) else panic("the laws fit")),
    ),
  }
}

proof fn bytes_read_back(burn: SharedBurn) {
  claim burn_from(bytes_for(burn)) == burn

  prove every law in burn.laws.cards { law_from(number_for(law)) == law } by { law_reads_back(law) }
  prove laws_from(bytes_for(burn), burn.laws.cards.size) == burn.laws

  sharing.a_burn_can_be_shared_again(burn)
}

// A law's number has its change in the lowest place, and above that nine bits for each condition.
// Those are 0 for a condition that it doesn't have.
fn number_for(law: Card) -> u32 {
  conditions = bits_at(law, 0) + 512 * (bits_at(law, 1) + 512 * bits_at(law, 2))
  change = all_changes.find(law.change) else panic("every change is listed")
  u32(conditions * all_changes.size + change)
}

fn bits_at(law: Card, position: Size) -> Int {
  if law.conditions.get(position) is some(condition) { bits_for(condition) } else { 0 }
}

fn law_from(number: u32) -> Card {
  rest = Int(number) / all_changes.size
  var conditions = List<Condition>()
  for bits in [rest % 512, rest / 512 % 512, rest / 512 / 512] {
    if bits > 0 { conditions.push(condition_from(bits)) }
  }

  Card { change: all_changes[Int(number) % all_changes.size], conditions }
}

proof fn law_reads_back(law: Card) {
  require sharing.is_finished(law) and every it in law.conditions { sharing.is_in_order(it.counts) }
  claim law_from(number_for(law)) == law

  // Each condition comes back from its own nine bits, which aren't all 0.
  condition_reads_back(law.conditions[0])
  if law.conditions.size > 1 { condition_reads_back(law.conditions[1]) }
  if law.conditions.size > 2 { condition_reads_back(law.conditions[2]) }
}

// Two bits say what's counted, and above those each count has one.
fn bits_for(condition: Condition) -> Int {
  claim 0 <= result < 512 and result % 4 == Int(condition.counted)
  claim every count: Count { has_count(result, count) == condition.counts.has(count) }

  var bits = Int(condition.counted)
  for count in 0..=neighbor_count {
    invariant 0 <= bits < 4 << count and bits % 4 == Int(condition.counted)
    invariant every it: Count {
      has_count(bits, it) == (it < count and condition.counts.has(it))
    }

    if condition.counts.has(Count(count)) { bits += 4 << count }
  }

  bits
}

fn has_count(bits: Int, count: Count) -> Bool { (bits & (4 << count)) != 0 }

fn condition_from(bits: Size) -> Condition {
  claim Int(result.counted) == bits % 4 and sharing.is_in_order(result.counts)
  claim every count: Count { result.counts.has(count) == has_count(bits, count) }

  Condition {
    counted: Counted.all[bits % 4],
    counts: all_counts.filter(count => has_count(bits, count)),
  }
}

proof fn condition_reads_back(condition: Condition) {
  require condition.counts.size > 0 and sharing.is_in_order(condition.counts)
  claim bits_for(condition) > 0 and condition_from(bits_for(condition)) == condition

  sharing.one_order(condition_from(bits_for(condition)).counts, condition.counts)
}
