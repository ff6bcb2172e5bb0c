// What's shown once the log has been sawn.
import ./lumber_list { LumberList }
import ./mill
import ./old_sawyer { OldSawyerButton }
import ./sawing { SawingView }
import ./standing { Standing }
import ./survey
import ./wood/point { whole }
import ./words { OrderTag, money, progress }

live lumber = survey.pieces.filter(piece => not piece.is_firewood())

live percent_used =
  whole(100.0 * F64(@lumber.sum(piece => piece.cubic_cm())) / survey.tree.cubic_cm())

pub view Outfeed() {
  <main class="outfeed">
    <div class="sawing" class.running={sawing.is_running}>
      <SawingView/>
      if sawing.is_running {
        <button class="skip" autofocus on.click={sawing.skip()}>"Skip to the lumber"</button>
      } else {
        <Receipt/>
      }
    </div>
    if not sawing.is_running { <LumberList/> }
  </main>
}

view Receipt() {
  <section class="receipt" aria-label="What the log fetched">
    // The focus would scroll the log picker away from someone who's only looking through the logs.
    <h2 tabindex="-1" autofocus={sawing.is_fresh}>
      "Your {survey.species.label.lower_ascii()} fetched"
    </h2>
    <strong id="total">{money(survey.dollars)}</strong>
    <Standing/>
    if not survey.takings.outcomes.is_empty() { <Account/> }
    <dl>
      <div><dt>"Boards"</dt><dd>{@lumber.size}</dd></div>
      <div><dt>"Clear"</dt><dd>{@lumber.count(piece => piece.grade == :clear)}</dd></div>
      <div><dt>"Of the log"</dt><dd>"{@percent_used}%"</dd></div>
    </dl>
    if survey.opened_book is some(book) { <OldSawyerButton book={book}/> }
    <button class="primary" on.click={mill.pull_another()}>"Pull another log"</button>
  </section>
}

view Account() {
  <ul class="account">
    <li><b>"Lumber"</b><b>{money(survey.takings.lumber)}</b></li>
    <li><b>"Bonuses"</b><b>{money(survey.takings.bonuses())}</b></li>
    for position, outcome in survey.takings.outcomes key position {
      <li class.filled={outcome.is_filled()}>
        <span class="purpose"><OrderTag position={position}/>{outcome.order.purpose}</span>
        <span>{money(outcome.bonus_paid())}</span>
        <small class="progress">
          if outcome.is_filled() { {progress(outcome)} } else { "Missed: {progress(outcome)}" }
        </small>
      </li>
    }
  </ul>
}
