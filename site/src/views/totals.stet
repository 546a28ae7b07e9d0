import ../rules/clock
import ../rules/spans
import ../state/planner

pub view Totals() {
  glare = spans.total(planner.review.glare)
  missing = planner.review.seconds_of(:short_gap)
  pictures = planner.review.recorder.total()

  <dl class="totals">
    <div><dt>"Sun in camera"</dt><dd class={tone(glare)}>"{glare} s"</dd></div>
    <div><dt>"Missing"</dt><dd class={tone(missing)}>"{missing} s"</dd></div>
    <div><dt>"Imaging"</dt><dd>{clock.show_length(spans.total(planner.review.imaging))}</dd></div>
    <div><dt>"Contact"</dt><dd>{clock.show_length(spans.total(planner.review.contacts))}</dd></div>
    <div>
      <dt>"Gets home"</dt>
      <dd>"{pictures.sent.with_commas()} of {pictures.taken.with_commas()} Mbit"</dd>
    </div>
  </dl>
}

fn tone(faulty_seconds: Int) -> Literal {
  if faulty_seconds > 0 { "bad" } else { "good" }
}
