// What the `trials` command prints.
import unicode
import ./phrases
import ./trials { CoverCount, Score }

pub fn draw(scores: [Score]) -> Text {
  var rows: List<List<Text>> = [["nudged", "trials", "exact", "no date fits", "fooled"]]
  for score in scores {
    counts = [score.nudged, score.total(), score.exact, score.no_date, score.fooled]
    rows.push(counts.map(count => count.with_commas()))
  }

  unicode.format_table(rows, [unicode.Align.right; 5]).trim_end()
}

pub fn summary(trial_count: Int, seconds: F64, seed: Int, cover_count: CoverCount) -> Text {
  "{trial_count.with_noun("trial")} in {seconds.to_fixed(3)} s, "
    + "with seed {seed}{phrases.and_covered(cover_count)}."
}
