// The sawyer's rank, and how far off the next one is. It's shown by the total, before and after
// sawing.
import ./rules/ranks { Rank }
import ./survey
import ./words { next_goal }

pub view Standing() {
  rank = survey.takings.rank()

  <div class="standing">
    <p>
      <b>{rank.title}</b>
      <span class="stars" role="img" aria-label="{Int(rank)} of {Int(Rank.master)} stars">
        {"★".repeat(Int(rank))}
        <span>{"★".repeat(Int(Rank.master) - Int(rank))}</span>
      </span>
    </p>
    <small>{next_goal(survey.takings)}</small>
  </div>
}
