// A whole diary written short enough to go in a link, as "diary.NAME.FROM.STRETCHES.TO". Each
// stretch is a letter for its state, a capital if it's rough, and then its length in minutes.
import codec
import ./clock { Minute, end_of_time }
import ./diary { Diary }
import ./supply { State }
import ./timeline { Stretch, Timeline, minutes_of, roughness_of, stretch_is_in_place }

part proofs/link

const prefix = "diary."

const digits = ascii_set("0123456789")

pub data Sent { name: Text, history: Timeline }

table letter(state: State) -> Str {
  :grid      => "g"
  :both      => "b"
  :generator => "e"
  :no_power  => "n"
  :unknown   => "u"
}

// This is the format of the links that have already been sent, so it mustn't change.
spec fn link_to(sent: Sent) -> [u8] {
  history = sent.history
  "diary."
    + codec.hex_of(sent.name)
    + "."
    + decimal(history.from)
    + "."
    + history.stretches.flat_map(spelled)
    + "."
    + decimal(history.to)
}

spec fn spelled(stretch: Stretch) -> [u8] {
  [initial(stretch)] + decimal(stretch.to - stretch.from)
}

spec fn initial(stretch: Stretch) -> u8 {
  match stretch.state {
    :grid => if stretch.is_rough { 'G' } else { 'g' }
    :both => if stretch.is_rough { 'B' } else { 'b' }
    :generator => if stretch.is_rough { 'E' } else { 'e' }
    :no_power => if stretch.is_rough { 'N' } else { 'n' }
    :unknown => if stretch.is_rough { 'U' } else { 'u' }
  }
}

spec fn has_same_minutes(one: Timeline, other: Timeline) -> Bool {
  one.from == other.from
    and one.to == other.to
    and one.minutes() == other.minutes()
    and one.roughness() == other.roughness()
}

// The electrician sees just what was sent.
pub proof fn a_link_keeps_each_minute(sent: Sent) {
  claim decode(encode(sent)) is some(received)
    and received.name == sent.name
    and has_same_minutes(received.history, sent.history)
}

// A diary that's restored from its link says what it said when it was sent, whenever it's read.
pub proof fn a_backup_keeps_each_minute(
  diary: Diary,
  name: Text,
  sent_at: Minute,
  read_at: Minute,
) {
  spec sent = Sent { name, history: diary.history(sent_at) }
  claim decode(encode(sent)) is some(received) and every minute in 0..end_of_time {
    Diary.restored_from(received.history).says(minute, read_at)
      == if minute < sent_at { diary.says(minute, sent_at) } else { :unknown }
  }
}

pub fn encode(sent: Sent) -> Text {
  claim result == link_to(sent)

  var stretches = ""
  for stretch in sent.history.stretches { stretches += encode_stretch(stretch) }

  "{prefix}{codec.hex(sent.name)}.{sent.history.from}.{stretches}.{sent.history.to}"
}

fn encode_stretch(stretch: Stretch) -> Text {
  claim result == spelled(stretch)

  code = "{letter(stretch.state)}{stretch.length()}"
  if stretch.is_rough { code.upper_ascii() } else { code }
}

// Whether this was meant as a link, however little of it is left.
pub fn begins_like_one(code: Str) -> Bool {
  not code.is_empty() and (code.starts_with(prefix) or prefix.starts_with(code))
}

// The lengths have to add up to the end that's given last, so a link that's cut short isn't read.
pub fn decode(code: Str) -> Sent? {
  claim every sent: Sent {
    if code == link_to(sent) {
      result is some(received)
        and received.name == sent.name
        and has_same_minutes(received.history, sent.history)
    }
  }

  prove every sent: Sent {
    if code == link_to(sent) { has_fields_of(code, sent) }
  } by {
    link_has_its_fields(sent)
  }

  [name, from, stretches, to] = (try code.strip_prefix(prefix)).split('.').list() else return none
  history = try read_stretches(stretches, try Minute.of(try from.to_int()))
  if to != "{history.to}" { return none }
  name_bytes = try codec.from_hex(name)
  Sent { name: try name_bytes.utf8(), history }
}

fn read_stretches(code: [u8], from: Minute) -> Timeline? {
  claim every sent: Timeline {
    if sent.from == from and code == sent.stretches.flat_map(spelled) {
      result is some(received) and has_same_minutes(received, sent)
    }
  }

  var history = Timeline.starting(from), at = 0
  spec var count = 0
  while at < code.size {
    invariant 0 <= at <= code.size and history.from == from and count >= 0
    invariant every sent: Timeline {
      if sent.from == from and code == sent.stretches.flat_map(spelled) {
        count <= sent.stretches.size
          and at == sent.stretches[..count].flat_map(spelled).size
          and history.minutes() == minutes_of(sent.stretches[..count])
          and history.roughness() == roughness_of(sent.stretches[..count])
      }
    }

    prove every sent: Timeline {
      if sent.from == from and code == sent.stretches.flat_map(spelled) {
        count < sent.stretches.size
          and is_spelled_at(code, at, sent.stretches[count])
          and sent.stretches[count].from == history.to
      }
    } by {
      stretch_is_spelled_in_place(sent, count)
    }

    end = code.skip(at + 1, digits)
    state = try State.all.first_where(it => code[at..at + 1].equals_no_case_ascii(letter(it)))
    length = try (try code[at + 1..end].utf8()).to_int()
    if length > end_of_time - history.to { return none }
    history.extend(history.to + length, state, is_rough: code[at] is 'A'..='Z')
    at = end
    spec count += 1
  }

  history
}
