// What a sawyer is called for getting so much from one log. A plan made by eye fetched about $400
// for its lumber, and a long search by computer found over $600 in each of the first twelve logs.
pub table Rank | title: Str      | dollars: Int {
  greenhorn    | "Greenhorn"     | 0
  apprentice   | "Apprentice"    | 150
  journeyman   | "Journeyman"    | 300
  sawyer       | "Head sawyer"   | 450
  master       | "Master sawyer" | 575
}

// A log that was sawn before there were orders has missed none.
pub fn rank_for(dollars: Int, has_missed_an_order: Bool) -> Rank {
  claim (result == :master) == (dollars >= 575 and not has_missed_an_order)

  rank = Rank.all.last_where(rank => rank.dollars <= dollars) else :greenhorn
  if rank == :master and has_missed_an_order { :sawyer } else { rank }
}

pub fn next_rank(dollars: Int) -> Rank? { Rank.all.first_where(rank => rank.dollars > dollars) }

expect [0, 149, 150, 574, 575].map(dollars => rank_for(dollars, false))
  == [:greenhorn, :greenhorn, :apprentice, :sawyer, :master]

expect [0, 449, 450, 575].map(dollars => rank_for(dollars, true))
  == [:greenhorn, :journeyman, :sawyer, :sawyer]

expect next_rank(150) == :journeyman and next_rank(575) is none
