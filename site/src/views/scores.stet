// How much of the elephant is traced.
import ../state/workshop

pub view TracedScore() {
  live total = workshop.elephant.stretches.size

  <section class="score" aria-label="Traced">
    <header>
      <h2>"Traced"</h2>
      <strong id="traced">"{workshop.credited.size} of {@total}"</strong>
    </header>
    <div class="stretches" aria-hidden="true">
      for number in 1..=@total { <span class.traced={workshop.credited.has(number)}></span> }
    </div>
  </section>
}
