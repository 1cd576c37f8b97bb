import ./helpers { Length, noon, parts_of }

fn cut_at_noon() -> Diary {
  var diary = Diary()
  diary.tap(:grid, noon - 60)
  diary.tap(:no_power, noon)
  diary
}

test "a new diary has no history" {
  expect Diary().is_empty() and Diary().history(noon).stretches.is_empty()
}

test "each tap lasts until the next, and the latest until now" {
  var diary = cut_at_noon()
  diary.tap(:generator, noon + 10)
  expect parts_of(diary.history(noon + 45)) == [(:grid, 60), (:no_power, 10), (:generator, 35)]
}

test "a slip that's put right in the same minute leaves no trace" {
  var diary = cut_at_noon()
  diary.tap(:grid, noon)
  expect parts_of(diary.history(noon + 5)) == [(:grid, 65)]
  expect diary.changed_at(noon + 5) == noon - 60
}

test "a cut that's left for over twelve hours is unknown, even after the next tap" {
  var diary = cut_at_noon()
  expect parts_of(diary.history(noon + 720)) == [(:grid, 60), (:no_power, 720)]
  expect parts_of(diary.history(noon + 721)) == [(:grid, 60), (:unknown, 721)]
  diary.tap(:no_power, noon + 800)
  expect parts_of(diary.history(noon + 805)) == [(:grid, 60), (:unknown, 800), (:no_power, 5)]
}

test "a long cut counts once someone vouches for it" {
  var diary = cut_at_noon()
  diary.vouch(noon + 2000)
  expect parts_of(diary.history(noon + 2005)) == [(:grid, 60), (:no_power, 2000), (:no_power, 5)]
  expect diary.changed_at(noon + 2005) == noon
}

test "a yes leaves every pause unknown, even one that ended with the tap" {
  var diary = cut_at_noon()
  diary.tap(:unknown, noon + 30)
  diary.tap(:grid, noon + 9000)
  diary.tap(:unknown, noon + 9060)
  diary.tap(:no_power, noon + 9100)
  diary.vouch(noon + 9900)
  expect since_noon(diary, 9900)
    == [(:no_power, 30), (:unknown, 8970), (:grid, 60), (:unknown, 40), (:no_power, 800)]
}

test "vouching can't write over what was filled in since the tap" {
  var diary = cut_at_noon()
  diary.fill_in(Stretch { from: noon + 100, to: noon + 200, state: :grid }, noon + 1000)
  diary.vouch(noon + 1000)
  expect parts_of(diary.history(noon + 1000))
    == [(:grid, 60), (:unknown, 100), (:grid, 100), (:unknown, 800)]
}

test "filling in part of the running stretch leaves it running" {
  var diary = cut_at_noon()
  diary.fill_in(Stretch { from: noon + 10, to: noon + 30, state: :generator }, noon + 60)
  expect parts_of(diary.history(noon + 90))
    == [(:grid, 60), (:no_power, 10), (:generator, 20), (:no_power, 60)]
}

test "erasing the running stretch stops the recording, and erasing another doesn't" {
  var diary = cut_at_noon()
  [grid, cut] = diary.history(noon + 30).stretches else panic("there should be two")
  diary.erase(grid, noon + 30, noon + 30)
  expect parts_of(diary.history(noon + 40)) == [(:no_power, 40)]
  diary.erase(cut, noon + 30, noon + 33)
  expect diary.is_empty()
}

test "a late tap can be moved back, but not over the whole entry before it" {
  diary = cut_at_noon()
  expect diary.backdated(30, noon + 5)
    == Stretch { from: noon - 30, to: noon, state: :no_power, is_rough: true }
  expect diary.backdated(59, noon + 5) is not none
  expect diary.backdated(60, noon + 5) is none
}

test "it's the change that's moved back, and not a later tap that repeats it" {
  var diary = cut_at_noon()
  diary.tap(:no_power, noon + 100)
  diary.backdate(10, noon + 105)
  diary.backdate(30, noon + 105)
  expect parts_of(diary.history(noon + 110)) == [(:grid, 20), (:no_power, 40), (:no_power, 110)]
}

test "a first tap can be moved back into unknown time, until it lapses" {
  var diary = Diary()
  diary.tap(:no_power, noon)
  expect diary.backdated(60, noon + 720) == from_memory(noon - 60, noon, :no_power)
  expect diary.backdated(60, noon + 721) is none
}

test "when the clock is put back, the newer taps win" {
  var diary = cut_at_noon()
  expect diary.state_now(noon - 20) == :no_power
  diary.tap(:generator, noon - 20)
  expect parts_of(diary.history(noon + 10)) == [(:grid, 40), (:generator, 30)]
}

test "erasing the time that a tap was moved back by leaves the tap running" {
  var diary = cut_at_noon()
  earlier = diary.backdated(30, noon) else panic("there's room")
  diary.fill_in(earlier, noon)
  diary.erase(earlier, noon + 20, noon + 20)
  expect parts_of(diary.history(noon + 25)) == [(:grid, 30), (:unknown, 30), (:no_power, 25)]
}

test "a diary reads back as it was saved" (taps: List<(State, Length)>) {
  var diary = Diary(), now = noon
  for (state, gap) in taps {
    now += gap * 2
    diary.tap(state, now)
  }

  expect json.try_decode<Diary>(json.encode(diary)) == diary
}

// A round trip would still pass if the writer and the reader changed together.
test "a diary that's already on a phone reads as it always has" {
  text = `{"entries":[{"from":10,"to":15,"state":"grid"},{"from":15,"to":21,"state":"both"},`
    + `{"from":30,"to":37,"state":"generator","is_rough":true}],`
    + `"last_tap":{"at":25,"state":"no_power","corrected_at":37}}`
  diary = json.try_decode<Diary>(text) else panic("it should be read")
  expect parts_of(diary.history(40))
    == [(:grid, 5), (:both, 6), (:unknown, 9), (:generator, 7), (:no_power, 3)]
  expect diary.history(40).stretches.filter(it => it.is_rough) == [from_memory(30, 37, :generator)]
  expect diary.state_now(745) == :no_power and diary.state_now(746) == :unknown
}

test "saved entries that overlap aren't read" {
  text = `{"entries":[{"from":0,"to":9,"state":"grid"},{"from":9,"to":20,"state":"no_power"}]}`
  expect json.try_decode<Diary>(text) is not none
  expect json.try_decode<Diary>(text.replace(`"from":9`, `"from":8`)) is none
}

test "vouching for a tap that was made by a wrong clock keeps the entries after it" {
  (behind, gap) =
    each((720, State.generator), (721, State.unknown), (4000, State.unknown), (5000, State.unknown))
  var diary = cut_at_noon()
  diary.tap(:generator, noon - behind)
  diary.vouch(noon + 30)
  expect parts_of(diary.history(noon + 30)) == [(:grid, 60), (gap, 30)]
}

// The cut from noon, in which an hour of generator was filled in at 5 pm.
fn corrected_cut() -> Diary {
  var diary = cut_at_noon()
  diary.fill_in(from_memory(noon + 60, noon + 120, :generator), noon + 300)
  diary
}

fn from_memory(from: Minute, to: Minute, state: State) -> Stretch {
  Stretch { from, to, state, is_rough: true }
}

fn since_noon(diary: Diary, minutes: Size) -> List<(State, Int)> {
  parts_of(diary.history(noon + minutes).window(noon, noon + minutes))
}

test "each correction keeps what was shown, and none renews the tap" {
  var diary = corrected_cut()
  diary.fill_in(diary.backdated(10, noon + 400) else panic("there's room"), noon + 400)
  expect since_noon(diary, 721)[3..] == [(:no_power, 280), (:unknown, 321)]
  diary.erase(from_memory(noon + 60, noon + 110, :generator), noon + 720, noon + 720)
  expect since_noon(diary, 721)[3..] == [(:no_power, 600), (:unknown, 1)]
}

test "after a correction, only the last part of the tap's time is running" {
  diary = corrected_cut()
  expect diary.history(noon + 310).stretches.map(it => diary.is_running(it, noon + 310, noon + 310))
    == [false, false, false, true]
}

test "erasing the last entry stops a tap whose correction the clock has been put back past" {
  var diary = corrected_cut()
  last = diary.history(noon + 200).stretches.last() else panic("there are entries")
  diary.erase(last, noon + 200, noon + 202)
  expect since_noon(diary, 400)[2..] == [(:unknown, 80), (:no_power, 100), (:unknown, 100)]
}

test "a yes doesn't bring back time that was erased" {
  var diary = cut_at_noon()
  entry = from_memory(noon + 240, noon + 300, :no_power)
  diary.fill_in(entry, noon + 300)
  diary.erase(entry, noon + 301, noon + 301)
  diary.vouch(noon + 800)
  expect since_noon(diary, 800)
    == [(:no_power, 240), (:unknown, 60), (:no_power, 1), (:no_power, 499)]
}

test "a yes's 72 hours run from the tap itself, and not from its correction" {
  (age, gap) = each((4320, State.no_power), (4321, State.unknown))
  var diary = corrected_cut()
  expect (diary.tap_in_question(noon + age) is none) == (gap == :unknown)
  diary.vouch(noon + age)
  expect since_noon(diary, age)[2..] == [(:no_power, 180), (gap, age - 300)]
}

test "a lapsed tap can still be vouched for after a change to the time before its correction" {
  var diary = corrected_cut()
  diary.fill_in(from_memory(noon, noon + 300, :generator), noon + 800)
  expect since_noon(diary, 800) == [(:generator, 300), (:unknown, 500)]
  diary.vouch(noon + 800)
  expect since_noon(diary, 800) == [(:generator, 300), (:no_power, 500)]
}

test "when the clock is put back, a second correction doesn't let the tap cover the first" {
  var diary = corrected_cut()
  diary.fill_in(from_memory(noon, noon + 60, :grid), noon + 90)
  expect since_noon(diary, 400) == [(:grid, 60), (:generator, 60), (:no_power, 280)]
}

test "erasing the future leaves an earlier tap running, even one that was corrected in that future" {
  var diary = corrected_cut()
  expect diary.future(noon + 90) == Future { minutes: 210, until: noon + 300 }
  diary.erase_future(noon + 90)
  expect diary.future(noon + 90) is none
  expect since_noon(diary, 400) == [(:no_power, 60), (:generator, 30), (:no_power, 310)]
  expect since_noon(diary, 721) == [(:no_power, 60), (:generator, 30), (:unknown, 631)]
}

test "a tap that was saved with only its time and state runs for twelve hours from then" {
  text = `{"entries":[{"from":0,"to":9,"state":"grid"}],"last_tap":{"at":9,"state":"no_power"}}`
  diary = json.try_decode<Diary>(text) else panic("it should be read")
  expect parts_of(diary.history(729)) == [(:grid, 9), (:no_power, 720)]
  expect parts_of(diary.history(730)) == [(:grid, 9), (:unknown, 721)]
}

test "an entry up to the present ends a tap that lapsed while the form was open" {
  var diary = corrected_cut()
  entry = from_memory(noon + 120, noon + 300, :grid)
  diary.enter(Save { entry, opened_at: noon + 300 }, noon + 721)
  expect diary.last_tap is none
  expect since_noon(diary, 721)
    == [(:no_power, 60), (:generator, 60), (:grid, 180), (:unknown, 421)]
}

test "an entry up to the present stops the tap, though the clock was put back in the meantime" {
  var diary = cut_at_noon()
  entry = from_memory(noon + 60, noon + 240, :grid)
  diary.enter(Save { entry, opened_at: noon + 300 }, noon + 240)
  expect since_noon(diary, 400) == [(:no_power, 60), (:grid, 180), (:unknown, 160)]
}

type Hours = Int where 0 <= it <= 7
type Known = State where it != :unknown

// An entry ends `ago` hours before its form is opened, and is saved `delay` hours after that.
data Entered { state: Known, ago: Hours, length: Hours, delay: Hours, is_still_going: Bool }

type Step =
  | wait(Hours)
  | go_away(Hours)  // For about three days.
  | tap(State)
  | vouch
  | erase(ago: Hours)
  | enter(Entered)
  | change(ago: Hours, entered: Entered)

// The README's rules for a diary, with a state for each hour so far.
data Model {
  hours: List<State> = List.filled(16, State.unknown),
  tapped: State = :unknown,
  tapped_at: Int = 0,
  looked_at: Int = 0,
}

fn Model.has_lapsed(self) -> Bool { @tapped != :unknown and @hours.size > @tapped_at + 12 }

fn Model.write(edit self, from: Int, to: Int, state: State) {
  for at in from..to { @hours[at] = state }
}

fn Model.wait(edit self, hours: Size) {
  for _ in 0..hours { @hours.push(@tapped) }
  if @has_lapsed() { @write(@looked_at, @hours.size, :unknown) }
}

fn Model.tap(edit self, state: State) {
  @tapped = state
  @tapped_at = @hours.size
  @looked_at = @hours.size
}

fn Model.correct(edit self, from: Int, to: Int, state: State) {
  @write(from, to, state)
  if @has_lapsed() and to > @looked_at { @tap(:unknown) }
  if not @has_lapsed() and to > @tapped_at { @looked_at = @hours.size }
}

// The entry was picked at the hour `opened_at`.
fn Model.erase(edit self, entry: Stretch, opened_at: Int) {
  was_running = entry.to == opened_at * hour and entry.state == @tapped
  if was_running and not @has_lapsed() {
    @write(@looked_at, @hours.size, :unknown)
    @tap(:unknown)
  }

  @correct(entry.from / hour, entry.to / hour, :unknown)
}

fn enter_in_both(edit diary: Diary, edit model: Model, entered: Entered, replacing: Stretch?) {
  Entered { state, ago, length, delay, is_still_going } = entered
  opened_at = model.hours.size
  model.wait(delay)
  now = model.hours.size
  to = if is_still_going { now } else { opened_at - ago }
  from = to - length - 1
  entry = from_memory(from * hour, to * hour, state)
  diary.enter(Save { entry, is_still_going, replacing, opened_at: opened_at * hour }, now * hour)

  if replacing is some(earlier) { model.erase(earlier, opened_at) }
  model.correct(from, to, state)
  if is_still_going {
    model.tap(state)
  } else if state != model.tapped and to >= opened_at and to > model.tapped_at {
    model.write(to, now, :unknown)
    model.tap(:unknown)
  }
}

fn entry_at(diary: Diary, ago: Hours, now: Minute) -> Stretch? {
  entry = try diary.history(now).stretches.last_where(it => it.from < now - ago * hour)
  if entry.state == :unknown { none } else { entry }
}

test "any run of taps and corrections reads as an hour-by-hour model does" (steps: List<Step>) {
  var diary = Diary(), model = Model {}
  for step in steps {
    match step {
      :wait(hours) => model.wait(hours)
      :go_away(hours) => model.wait(68 + hours)
      :tap(state) => {
        diary.tap(state, model.hours.size * hour)
        model.tap(state)
      }
      :vouch => if model.has_lapsed() {
        diary.vouch(model.hours.size * hour)
        if model.hours.size <= model.tapped_at + 72 {
          model.write(model.looked_at, model.hours.size, model.tapped)
        }

        model.tap(model.tapped)
      }
      :erase(ago) => if entry_at(diary, ago, model.hours.size * hour) is some(entry) {
        diary.erase(entry, model.hours.size * hour, model.hours.size * hour)
        model.erase(entry, model.hours.size)
      }
      :enter(entered) => enter_in_both(edit diary, edit model, entered, none)
      :change(ago, entered) => {
        earlier = entry_at(diary, ago, model.hours.size * hour)
        enter_in_both(edit diary, edit model, entered, earlier)
      }
    }

    now = model.hours.size * hour
    shown = diary.history(now).window(0, now).stretches
    expect shown.flat_map(it => List.filled(it.length() / hour, it.state)) == model.hours
    expect (diary.last_tap?.state else :unknown) == model.tapped
    if diary.last_tap is some(tap) { expect tap.at == model.tapped_at * hour }
    expect json.try_decode<Diary>(json.encode(diary)) == diary
  }
}
