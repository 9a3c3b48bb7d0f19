// What came of each work in each concert, as the documents will show it.
import ./planner { WorkPlan }

pub type Outcome = planned(WorkPlan) | not_planned(reason: Text)
pub data Entry { work: Text, outcome: Outcome }
pub data ConcertPlan { name: Text, entries: List<Entry> }
