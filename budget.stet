// How many of the tree's nodes each job may visit. Only claims use these numbers. Each is worked
// out from the jobs that it's made of, so a change to one carries through to all that depend on it,
// up to the public calls.

// These are numbers of visits.

// Refreshing a node looks at its two children.
pub const refresh = 2

// A rotation refreshes two nodes, and rebalancing takes two rotations at most.
pub const rotation = 2 * refresh
pub const rebalance = 2 * rotation

// These are for each level of the tree's height.

// Inserting or removing an item visits a node, and rebalances it.
pub const edit_per_level = 1 + rebalance

// A search visits the node on its path, and the child beside that path.
pub const path_per_level = 2

// It follows a path down each of the two edges of a stretch of time.
pub const edges_per_level = 2 * path_per_level

// A breach takes one more path to find, and then a node for each of the three tracks' totals.
pub const breach_per_level = path_per_level + 3

// These are multiples of the tree's log size, which is the number of binary digits in its size.

// One walk from the root to a leaf, as to read a total. A balanced tree is no higher than this.
pub const walk = 2

// Reading both limits.
pub const limits = 2 * walk

// Finding a limit's next step walks down to a time, and then down to the step.
pub const next_step = 2 * walk

// A listing of entries walks down both ends of its range, besides the walk to each entry.
pub const listing_ends = 2 * walk

// A listing of limits reads them for each stretch, and finds the next step of each.
pub const listed_stretch = limits + 2 * next_step

// A search follows both edges, and one more path to its answer. It takes one visit besides.
pub const search = (edges_per_level + path_per_level) * walk

// Replacing an entry or a step removes one item and inserts another.
pub const replacement = 2 * edit_per_level * walk

// A drafted entry shifts the level where it was, and where it will be. Checking it searches the
// stretch after each shift, and may find a breach. It takes one visit besides for each shift.
pub const shifts_per_entry = 2
pub const checked_entry = (shifts_per_entry * edges_per_level + breach_per_level) * walk

// An edit of an entry is checked and then made. Its log size counts the edit too, and so is at
// least 1, which lets the visit for each shift be counted in.
pub const entry_edit = shifts_per_entry + checked_entry + replacement

// A setting reads the offset at each of its ends, and places a step there.
pub const steps_per_setting = 2
pub const placing_steps = steps_per_setting * (walk + replacement)

// Finding a step and removing it, as a setting does for each one between its ends. Closing does the
// same for each entry that goes, which costs a little less.
pub const removal = next_step + replacement

// These are what a job costs besides what it removes, rounded up to a number of removals.

// A setting places its steps, and ends with a search that finds no more to remove.
pub const setting = (placing_steps + next_step).ceil_div(removal)

// Closing a ledger lists the entries that go, and makes a setting of each limit.
pub const steps_per_closing = 2 * steps_per_setting
pub const listing = listing_ends.ceil_div(removal)
pub const ledger_closing = listing + 2 * setting

// Before that, the plan reads the level and both limits.
pub const closing = (walk + limits).ceil_div(removal) + ledger_closing
