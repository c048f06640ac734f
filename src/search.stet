// There are two things to search for, and two ways to search for each. All four are in search/.
//
//   What's wanted       Tried first     Backed up by
//   the best chain      chain_by_tree   chain_by_halves
//   the best legs       legs_by_tree    legs_by_halves
//
// A tree of strands is much the quickest way on most memories, but on some it tries nearly every
// pair of records. So its work is limited, and then the search by halves starts afresh, which takes
// n log² n steps at most. The two give the same answer.
//
// A track without legs needs no tree. Its draft leaves only some contests open, and track.stet
// gives those straight to chain_by_halves.
import ./record { Record }
import ./search/chain_by_halves { chain_by_halves }
import ./search/chain_by_tree { chain_by_tree }
import ./search/choice { worth_of_new_leg }
import ./search/legs_by_halves { legs_by_halves }
import ./search/legs_by_tree { legs_by_tree }

// For each candidate, these are about what the search by halves would cost.
const max_work_for_legs = 128
const max_work_for_chain = 32

// Returns the indexes of the best rows, in order of time. The candidates are in the order of the
// memory, and none overlap.
pub fn best_rows(candidates: [Record], leg_cost: Int) -> List<Size> {
  new_leg_worth = worth_of_new_leg(leg_cost)
  legs_by_tree(candidates, new_leg_worth, max_work_for_legs * candidates.size)
    else legs_by_halves(candidates, new_leg_worth)
}

// Likewise for rows that form one chain. These candidates may overlap.
pub fn best_chain(candidates: [Record]) -> List<Size> {
  chain_by_tree(candidates, max_work_for_chain * candidates.size) else chain_by_halves(candidates)
}
