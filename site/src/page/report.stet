// What's said of a launch, as it happens and afterward.
import ../rules/stars { Figures, Standing, Star }
import ../rules/trial { Mishap, Situation, Trial, Verdict }
import ./figures { title_of, written }

table commentary(situation: Situation, is_past_mark: Bool) -> Str {
  _        | true => "She's over the marked tilt!"
  :on_slip | _    => "There she goes…"
  :aground | _    => "She has touched!"
  :sunk    | _    => "She's under!"
  :clear   | _    => "She's in. Will she settle?"
}

table finding(verdict: Verdict) -> Str {
  :success        => "A good launch! She floats clear, and stayed within the marked tilt."
  :rolled_too_far => "She rolled too far. Try a wider hull, or weights low down."
  :stuck          => "She never left the slip. Keep her weight over the cradle."
  :aground        => "She's aground. Try less weight, or a shallower hull."
  :sunk           => "She sank. Try higher sides, or walls to keep the water to one part."
  :leaking        => "She's still filling. Move her openings higher, or wall them off."
  :unsteady       => "She never stayed afloat for long. Try higher sides, or less weight."
}

table sequel(mishap: Mishap) -> Str {
  :sunk           => "She was passed, but has since sunk."
  :rolled_too_far => "She was passed, but has since rolled too far."
  :aground        => "She was passed, but has since run aground."
}

fn words_for(trial: Trial) -> Text {
  if trial.mishap is some(mishap) { return sequel(mishap) }
  if trial.verdict is some(verdict) { return finding(verdict) }
  commentary(trial.readings.last()?.situation else :on_slip, trial.is_past_mark())
}

pub view Report(trial: Trial, offered: [Star], iron: Size, is_new_best: Bool) {
  <section class="panel outcome">
    <div role="status">
      <p
        class="report"
        class.good={trial.verdict == :success and trial.mishap is none}
        class.bad={trial.verdict is some(verdict) and verdict != :success}
      >
        {words_for(trial)}
      </p>
      if is_new_best { <p class="new-best">"A new best!"</p> }
    </div>
    <ul class="limits" aria-label="Stars for this launch">
      for star in offered key star.measure {
        <Score
          star={star}
          figure={Figures.of(iron, trial).get(star.measure)}
          standing={star.standing(iron, trial)}
        />
      }
    </ul>
  </section>
}

// A star's sign, and its name for a screen reader.
table sign_of(standing: Standing) -> (Str, Str) {
  :in_reach => ("☆", "Still to be had")
  :lost     => ("✗", "Lost")
  :earned   => ("★", "Earned")
}

view Score(star: Star, figure: Size, standing: Standing) {
  <li class="star-{standing.name}">
    <span>
      <span class="sign" role="img" aria-label={sign_of(standing).1}>{sign_of(standing).0}</span>
      " {title_of(star.measure)}"
    </span>
    <span><b>{written(star.measure, figure)}</b>" / {written(star.measure, star.limit)}"</span>
  </li>
}
