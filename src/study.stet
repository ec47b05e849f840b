// Works out one code's table, and how often it fails under each mix.
import ./bias { Mix }
import ./chance { Rate }
import ./code { Code }
import ./contenders { Contenders }
import ./corrections { Table }
import ./judge { Goal, goal_for }
import ./outcomes { correct_alike, stand_ins_correct_alike }
import ./risk { Risk }
import ./tally { Tally }

// All that's been worked out about a code.
pub type Study {
  pub readonly name: Text,
  pub readonly contenders: Contenders,
  pub readonly tuned_to: Rate?,
  goal: Goal,
  pub readonly table: Table,
  pub readonly tally: Tally,
  pub readonly risks: List<Risk>,  // one for each mix, and the table is for the first
}
  claim identical(@table.code, @contenders.code)
  claim @goal.is_for(@tuned_to)
  claim @risks.size > 0 and @table.is_best_for(@goal, @risks[0].mix.bias)
  claim @tally.is_count_of(@table)
  claim @tally.corrected.sum() + @tally.failed.sum() == 4.power(@table.code.positions)
  claim every risk in @risks { risk.is_of(@table) }

// The risks are for these mixes, in this order.
pub spec fn Study.has_mixes(self, mixes: [Mix]) -> Bool {
  @risks.size == mixes.size and every at, mix in mixes { @risks[at].mix == mix }
}

pub spec fn Study.is_for(self, tuned_to: Rate?, mixes: [Mix], is_likeliest: Bool) -> Bool {
  @tuned_to == tuned_to
    and @has_mixes(mixes)
    and if is_likeliest {
      @table.shows_likeliest(@goal, mixes[0].bias) and @table.shows_what_is_made(mixes[0].bias)
    }
}

pub fn Study.new(
  name: Str,
  take stabilizer: Code,
  tuned_to: Rate?,
  mixes: [Mix],
  is_likeliest: Bool,
) -> Study {
  require mixes.size > 0
  claim result.name == name and result.is_for(tuned_to, mixes, is_likeliest)
  claim identical(result.table.code, old stabilizer)
  claim any corrections.best(_, _, _) returned best {
    if is_likeliest {
      result.table.stands_in_for(best, mixes[0].bias)
    } else {
      identical(result.table, best)
    }
  }

  // Whichever errors the table shows, it corrects the same ones.
  claim any corrections.best(_, _, _) returned best { correct_alike(result.table, best) }

  goal = goal_for(tuned_to)
  contenders = Contenders(stabilizer)
  usual = corrections.best(contenders, goal, mixes[0].bias)
  spec before = usual
  table = if is_likeliest { usual.with_likeliest(goal, mixes[0].bias) } else { usual }
  proof if is_likeliest { stand_ins_correct_alike(table, before, mixes[0].bias) }
  tally = Tally(table)
  risks = mixes.map(mix => Risk(table, tally, mix))
  Study { name, contenders, tuned_to, goal, table, tally, risks }
}

// Adding, removing or reordering the mixes after the first never changes the table.
pub proof fn only_the_first_mix_decides(
  name: Str,
  stabilizer: Code,
  tuned_to: Rate?,
  mixes: [Mix],
  others: [Mix],
  is_likeliest: Bool,
) {
  require mixes.size > 0, others.size > 0, mixes[0] == others[0]
  claim if Study(name, stabilizer, tuned_to, mixes, is_likeliest) returns one {
    if Study(name, stabilizer, tuned_to, others, is_likeliest) returns other {
      one.table.by_signal == other.table.by_signal
    }
  }
}
