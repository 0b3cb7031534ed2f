// How a launch's figures and its stars are written.
import ../rules/stars { Measure, stars_an_order }

pub table title_of(measure: Measure) -> Str {
  :iron     => "Iron"
  :wet_mark => "Wet mark"
  :roll     => "Worst roll"
  :specks   => "Specks aboard"
}

fn hundredths(count: Size) -> Text { "{count / 100}.{(count % 100).zero_pad(2)}" }

pub fn written(measure: Measure, figure: Size) -> Text {
  match measure {
    :iron => "{hundredths(figure)} t"
    :wet_mark => "{hundredths(figure)} m"
    :roll => "{figure / 10}.{figure % 10}°"
    :specks => figure.with_commas()
  }
}

expect written(:iron, 706) == "7.06 t" and written(:wet_mark, 5) == "0.05 m"
expect written(:roll, 270) == "27.0°" and written(:specks, 1200) == "1,200"

pub view StarRow(count: Int) {
  <span class="stars" role="img" aria-label={count.with_noun("star", "stars")}>
    {"★".repeat(count) + "☆".repeat(stars_an_order - count)}
  </span>
}
