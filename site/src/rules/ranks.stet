// What a sawyer is called for getting so much from one log. A plan made by eye fetched about $400,
// and a long search by computer found over $600 in each of the first twelve logs.
pub table Rank | title: Str      | dollars: Int {
  greenhorn    | "Greenhorn"     | 0
  apprentice   | "Apprentice"    | 150
  journeyman   | "Journeyman"    | 300
  sawyer       | "Head sawyer"   | 450
  master       | "Master sawyer" | 575
}

pub fn rank_for(dollars: Int) -> Rank {
  Rank.all.last_where(rank => rank.dollars <= dollars) else :greenhorn
}

pub fn next_rank(dollars: Int) -> Rank? { Rank.all.first_where(rank => rank.dollars > dollars) }

expect [0, 149, 150, 574, 575].map(rank_for)
  == [:greenhorn, :greenhorn, :apprentice, :sawyer, :master]

expect next_rank(150) == :journeyman and next_rank(575) is none
