// The judging of a launch, from the moment that the blocks are knocked away.

pub const readings_a_second = 60
pub const shortest = 18 * readings_a_second
pub const longest = 45 * readings_a_second

// She has to have been floating clear for this long when the trial ends.
pub const steady_spell = 3 * readings_a_second

// She also has to have taken no new water for this long.
pub const tight_spell = 10 * readings_a_second

// A few specks may drip in during a spell without counting as a leak.
const drips = 3

// Every roll and tilt is counted in tenths of a degree.
const tenths_a_degree = 10
const whole_turn = 360 * tenths_a_degree

pub fn whole_degrees(tilt: Size) -> Size { tilt / tenths_a_degree }

// How she lies. She's `aground` if she touches either bank or is down on the bed, and `sunk` if
// none of her hull shows.
pub type Situation = on_slip | aground | sunk | clear

// `roll` is in tenths of a degree toward the river, and counts her whole turns. `aboard` is in
// specks, and `run_up` is how many centimeters above its usual level the river reaches on the far
// bank.
pub data Reading { roll: i32, situation: Situation, aboard: Size = 0, run_up: Size = 0 }

// She's `unsteady` if time runs out when she's clear, but was under or on the slip a moment ago.
pub type Verdict = success | rolled_too_far | stuck | aground | sunk | leaking | unsteady

// What may befall a ship after she's passed.
pub type Mishap = sunk | rolled_too_far | aground

pub fn Reading.tilt(self) -> Int { Int(@roll).abs() }

// How far from upright she lies, which leaves out her whole turns.
fn Reading.lean(self) -> Size {
  turns = (Int(@roll) + whole_turn / 2).floor_div(whole_turn)
  (@roll - turns * whole_turn).abs()
}

// She lies within this many tenths of a degree of upright, however many turns she has made.
spec fn Reading.lies_within(self, mark: Size) -> Bool {
  past_upright = Int(@roll).floor_mod(3600)
  past_upright <= mark or past_upright >= 3600 - mark
}

// At no moment of the last ten seconds has she had more than a few drips above what she had aboard
// at some time before them. So water that sloshes out and back in is no leak.
spec fn is_tight(readings: [Reading]) -> Bool {
  start = readings.size - tight_spell
  start > 0 and every late in start..readings.size {
    any early in 0..start { readings[late].aboard <= readings[early].aboard + drips }
  }
}

// `marked_tilt` and `worst_tilt` are in tenths of a degree, `wet_mark` is in centimeters, and
// `most_aboard` is in specks. A splash can upset a sound ship for a moment, so a `mishap` is
// forgotten after `until_sound` more good readings on end.
pub type Trial {
  pub readonly marked_tilt: Size,
  pub readonly readings: List<Reading> = [],
  pub readonly worst_tilt: Size = 0,
  pub readonly wet_mark: Size = 0,
  pub readonly most_aboard: Size = 0,
  pub readonly verdict: Verdict? = none,
  pub readonly mishap: Mishap? = none,
  until_sound: Size = 0,
}
  claim every seen in @readings { seen.tilt() <= @worst_tilt and seen.run_up <= @wet_mark }
  claim @worst_tilt == 0 or @readings.any(seen => seen.tilt() == @worst_tilt)
  claim @wet_mark == 0 or @readings.any(seen => seen.run_up == @wet_mark)
  claim every seen in @readings { seen.aboard <= @most_aboard }
  claim @most_aboard == 0 or @readings.any(seen => seen.aboard == @most_aboard)
  claim if @verdict is none { @readings.size < longest } else { @readings.size >= shortest }
  claim if @verdict == :success {
    every seen in @readings { -@marked_tilt <= seen.roll <= @marked_tilt }
  }
  claim if @verdict == :success {
    every k in @readings.size - steady_spell..@readings.size { @readings[k].situation == :clear }
  }
  claim if @verdict == :success { is_tight(@readings) }
  // A ship that has done all that's asked of her isn't failed or kept waiting.
  claim if @has_settled() and is_tight(@readings) { @verdict == :success }
  claim if @has_settled() and @readings.all(seen => seen.aboard == 0) { @verdict == :success }
  claim (@verdict == :leaking) == (@is_afloat_at_end() and not is_tight(@readings))
  // She's told the truth about any other failure.
  claim if @verdict is some(verdict) {
    (is_over, situation) = (@worst_tilt > @marked_tilt, @readings[@readings.size - 1].situation)
    (verdict == :rolled_too_far) == is_over
      and (verdict == :stuck) == (not is_over and situation == :on_slip)
      and (verdict == :sunk) == (not is_over and situation == :sunk)
  }
  claim if @verdict == :aground {
    @readings[@readings.size - steady_spell..].any(seen => seen.situation == :aground)
  }
  claim if @verdict == :unsteady {
    @is_afloat_at_end()
      and @readings[@readings.size - steady_spell..].all(seen => seen.situation != :aground)
  }
  claim if @mishap is not none { @verdict == :success and @until_sound > 0 }

spec fn Trial.has_settled(self) -> Bool {
  @readings.size >= shortest
    and @worst_tilt <= @marked_tilt
    and @readings[@readings.size - steady_spell..].all(seen => seen.situation == :clear)
}

spec fn Trial.is_afloat_at_end(self) -> Bool {
  @readings.size == longest
    and @worst_tilt <= @marked_tilt
    and @readings[longest - 1].situation == :clear
}

pub fn Trial.new(marked_tilt: Size) -> Trial { Trial { marked_tilt } }

// Whether she has been past her marked tilt at any moment of the trial, which is sure to fail her.
pub fn Trial.is_past_mark(self) -> Bool { @worst_tilt > @marked_tilt }

pub fn Trial.record(edit self, reading: Reading) {
  // A verdict is final, and until then no reading is left out.
  claim if old @verdict is none {
    @readings == old @readings + [reading]
  } else {
    identical(self, Trial { ..old self, mishap: @mishap, until_sound: @until_sound })
  }

  claim @marked_tilt == old @marked_tilt

  // A passed ship has a mishap whenever she isn't sound, and is never given one that she hasn't
  // had.
  spec is_sound = reading.situation == :clear and reading.lies_within(old @marked_tilt)
  claim if old @verdict == :success and not is_sound { @mishap is not none }
  claim if old @verdict == :success and reading.situation == :sunk { @mishap == :sunk }
  claim if old @mishap == :sunk and not is_sound { @mishap == :sunk }
  claim if @mishap != old @mishap {
    match @mishap {
      none => is_sound
      some(:sunk) => reading.situation == :sunk
      some(:rolled_too_far) => not reading.lies_within(@marked_tilt)
      some(:aground) => reading.situation is :aground | :on_slip
    }
  }

  // Her mishap is forgotten after three seconds of sound readings on end.
  claim if old @verdict == :success and not is_sound { @until_sound == steady_spell }
  claim if old @mishap is not none and is_sound {
    @until_sound == old @until_sound - 1 and (@mishap is none) == (@until_sound == 0)
  }

  if @verdict == :success { @watch(reading) }
  if @verdict is not none { return }
  @readings.push(reading)
  @worst_tilt = max(@worst_tilt, reading.tilt())
  @wet_mark = max(@wet_mark, reading.run_up)
  @most_aboard = max(@most_aboard, reading.aboard)
  @verdict = judge(@readings, @worst_tilt <= @marked_tilt)
}

fn Trial.watch(edit self, reading: Reading) {
  proved require @verdict == :success

  if mishap_in(reading.situation, reading.lean() > @marked_tilt) is some(latest) {
    // A ship that has sunk isn't said to be any better until she's sound again.
    if @mishap != :sunk { @mishap = latest }
    @until_sound = steady_spell
  } else if @mishap is not none {
    @until_sound -= 1
    if @until_sound == 0 { @mishap = none }
  }
}

table mishap_in(situation: Situation, leans_too_far: Bool) -> Mishap? {
  :sunk  | _    => :sunk
  _      | true => :rolled_too_far
  :clear | _    => none
  _      | _    => :aground
}

// This is none while it's too soon to say.
fn judge(readings: [Reading], is_within_tilt: Bool) -> Verdict? {
  if readings.size < shortest { return none }
  if not is_within_tilt { return :rolled_too_far }

  spell = readings[readings.size - steady_spell..]
  (first, last) = (spell[0], spell[steady_spell - 1])
  is_steady = spell.all(seen => seen.situation == last.situation)

  // A ship that isn't afloat is only waited for while the water is plainly rising in her.
  is_filling = if last.situation == :clear {
    has_taken_new_water(readings)
  } else {
    last.aboard > first.aboard + drips
  }

  if (is_filling or not is_steady) and readings.size < longest { return none }
  has_touched = spell.any(seen => seen.situation == :aground)
  verdict_for(last.situation, is_steady, is_filling, has_touched)
}

fn has_taken_new_water(readings: [Reading]) -> Bool {
  require readings.size > tight_spell
  claim result == not is_tight(readings)

  start = readings.size - tight_spell
  fullest = readings[..start].max_by(seen => seen.aboard) else panic("there's an earlier reading")
  readings[start..].any(seen => seen.aboard > fullest.aboard + drips)
}

table verdict_for(
  situation: Situation,
  is_steady: Bool,
  is_filling: Bool,
  has_touched: Bool,
) -> Verdict {
  :on_slip | _     | _     | _     => :stuck
  :sunk    | _     | _     | _     => :sunk
  :aground | _     | _     | _     => :aground
  :clear   | _     | true  | _     => :leaking
  :clear   | true  | false | _     => :success
  :clear   | false | false | true  => :aground
  :clear   | false | false | false => :unsteady
}
