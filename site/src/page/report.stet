// What's said of a launch, as it happens and afterward.
import ../rules/trial { Berth, Mishap, Trial, Verdict }

table commentary(berth: Berth, is_past_mark: Bool) -> Str {
  _        | true => "She's over the marked tilt!"
  :on_slip | _    => "There she goes…"
  :aground | _    => "She has touched!"
  :sunk    | _    => "She's under!"
  :clear   | _    => "She's in. Will she settle?"
}

table finding(verdict: Verdict) -> Str {
  :success        => "A good launch! She floats clear, and stayed within the marked tilt."
  :rolled_too_far => "She rolled too far. Try a wider hull, or weights low down."
  :stuck          => "She never left the slip. Keep her weight over the cradle."
  :aground        => "She's aground. Try less weight, or a shallower hull."
  :sunk           => "She sank. Try higher sides, or walls to keep the water to one part."
  :leaking        => "She's still filling. Move her openings higher, or wall them off."
  :unsteady       => "She never stayed afloat for long. Try higher sides, or less weight."
}

table sequel(mishap: Mishap) -> Str {
  :sunk           => "She was passed, but has since sunk."
  :rolled_too_far => "She was passed, but has since rolled too far."
  :aground        => "She was passed, but has since run aground."
}

fn words_for(trial: Trial) -> Text {
  if trial.mishap is some(mishap) { return sequel(mishap) }
  if trial.verdict is some(verdict) { return finding(verdict) }
  commentary(trial.readings.last()?.berth else :on_slip, trial.worst_tilt > trial.marked_tilt)
}

pub view Report(trial: Trial) {
  <p
    class="panel report"
    role="status"
    class.good={trial.verdict == :success and trial.mishap is none}
    class.bad={trial.verdict is some(verdict) and verdict != :success}
  >
    {words_for(trial)}
  </p>
}
