// A whole diary written short enough to go in a link, as "diary.NAME.FROM.STRETCHES.TO". Each
// stretch is a letter for its state, a capital if it's rough, and then its length in minutes.
import codec
import ./clock { Minute, end_of_time }
import ./supply { State }
import ./timeline { Timeline }

pub const prefix = "diary."

const digits = ascii_set("0123456789")

pub data Sent { name: Text, history: Timeline }

table letter(state: State) -> Str {
  :grid      => "g"
  :both      => "b"
  :generator => "e"
  :no_power  => "n"
  :unknown   => "u"
}

pub fn encode(sent: Sent) -> Text {
  var stretches = ""
  for stretch in sent.history.stretches {
    code = "{letter(stretch.state)}{stretch.length()}"
    stretches += if stretch.is_rough { code.upper_ascii() } else { code }
  }

  "{prefix}{codec.hex(sent.name)}.{sent.history.from}.{stretches}.{sent.history.to}"
}

// The lengths have to add up to the end that's given last, so a link that's cut short isn't read.
pub fn decode(code: Str) -> Sent? {
  [name, from, stretches, to] = (try code.strip_prefix(prefix)).split('.').list() else return none
  history = try read_stretches(stretches, try Minute.of(try from.to_int()))
  if to != "{history.to}" { return none }
  name_bytes = try codec.from_hex(name)
  Sent { name: try name_bytes.utf8(), history }
}

fn read_stretches(code: [u8], from: Minute) -> Timeline? {
  var history = Timeline.starting(from), at = 0
  while at < code.size {
    end = code.skip(at + 1, digits)
    state = try State.all.first_where(it => code[at..at + 1].equals_no_case_ascii(letter(it)))
    length = try (try code[at + 1..end].utf8()).to_int()
    if length > end_of_time - history.to { return none }
    history.extend(history.to + length, state, is_rough: code[at] is 'A'..='Z')
    at = end
  }

  history
}
