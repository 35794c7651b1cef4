// What an operator can rehearse. Surprises aren't part of the Fleet, which every node knows, so
// only the simulation can see one coming.
import ./fleet { Day, DriveId, GroupId, Megabytes }

pub type Surprise =
  | load_changes(GroupId, daily_writes: Megabytes)
  | drive_fails(DriveId)
  | visit_missed

// Each day's surprises, in the file's order.
pub type Surprises = Map<Day, List<Surprise>>
