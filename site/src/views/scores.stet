// How much of the elephant is traced, and how innocent the furniture looks.
import ../rules/innocence
import ../state/workshop

pub view TracedScore() {
  live progress = workshop.progress

  <section class="score tracing" aria-label="Traced">
    <header>
      <h2>"Traced"</h2>
      <strong id="traced">"{@progress.credited.size} of {@progress.total}"</strong>
    </header>
    <div class="stretches" aria-hidden="true">
      for number in 1..=@progress.total {
        <span class.traced={@progress.credited.has(number)}></span>
      }
    </div>
    <small id="to-go" role="status">
      if @progress.can_finish() {
        "That's an elephant." <span class="wide-only">" Finish whenever you like."</span>
      } else {
        "Trace {@progress.still_to_trace} more to finish."
      }
    </small>
  </section>
}

pub view InnocenceScore(...section) {
  <section class="score" aria-label="Innocence" ...>
    <header>
      <h2>"Innocence"</h2>
      if workshop.innocence is some(percent) {
        <small id="impression">{innocence.impression(percent)}</small>
        <strong id="innocence">"{percent}%"</strong>
      }
    </header>
    <div class="gauge" aria-hidden="true">
      <div style.width="{workshop.innocence else 0}%"></div>
    </div>
    <small id="corners">{about_corners(workshop.verdicts)}</small>
  </section>
}

fn about_corners(verdicts: [innocence.Verdict]) -> Text {
  if verdicts.is_empty() { return "No furniture to suspect yet." }
  bare = innocence.bare_corners(verdicts)
  if bare == 0 { return "Every corner has something to look at." }
  corners = bare.with_noun("bare corner", "bare corners")
  "It loses {bare * innocence.bare_corner_cost} points for {corners}."
}
