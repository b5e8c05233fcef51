// What the parts of the search for room cost, in steps. A step is about the work of looking at one
// item, or of filling one cell of a table. The search counts steps and not seconds, so that a file
// gets the same plan on any machine.
//
// These numbers are rough estimates, and none follows from a rule. But together they decide where
// the search gives up, so a change to any of them can change the plan for a large backlog.

// The limit was chosen by trial on made-up towns. It keeps a backlog of 150 cases to seconds, and
// none of 19,000 nearly full towns of 20 to 30 cases needed more than it gives them.
const large_backlog = 150
const small_backlog = 20
const allowed_in_large_backlog = 16_000_000

// How many steps one search may take, which bounds both its time and its memory. Each item may need
// searches of its own, so where there are fewer items, each search can go on for longer.
pub fn allowed(items: Size) -> Int {
  allowed_in_large_backlog * large_backlog / items.clamp(small_backlog, large_backlog)
}

// Shuffling can never show that there's no room, so half of the steps are kept back for filling.
pub fn kept_for_filling(left: Int) -> Int { left / 2 }

// A bin's turn begins by listing the waiting items, adding up the spare room, looking for a dead
// end and sorting out which items could wait. Each of those is about one pass.
const passes_per_turn = 4

pub fn for_turn(items: Size, bins: Size) -> Int { passes_per_turn * (items + bins) }

// What it costs to begin a row of a table, however few cells it has.
const row_overhead = 16

pub fn for_table(rows: Int, width: Int) -> Int { rows * (width + row_overhead) }

// Adding one row of floats to another is so simple a loop that two cells count as one step.
pub fn for_adding_rows(width: Size) -> Int { width / 2 }

// A guess at what it takes to find weights. The simplex method's matrix is `rows` by `rows`, and
// it's reworked a few times for each of them.
pub fn for_weighing(rows: Int) -> Int { 2 * rows.pow(3) }
