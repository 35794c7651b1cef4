// One physical drive: the replicas on it, and the wear that they've caused. Its fields can only
// change here, so nothing is stored without being counted.
import ./fleet { DriveSpec, Fleet, GroupId, Megabytes }

// What was written during the run, by its cause.
pub data Wear {
  workload: Megabytes = 0,  // writes to the copies that a group needs
  doubled: Megabytes = 0,   // writes to the spare copy that a group has while it moves
  copied: Megabytes = 0,    // replicas that moved here, with any chunks that were written again
  rebuilt: Megabytes = 0,   // filling the drive with its whole replicas when it was fitted
}

pub fn Wear.total(self) -> Megabytes { @workload + @doubled + @copied + @rebuilt }

// `filled` is how much of the replica is on the drive, and `synced` how much would survive a crash.
pub data Replica { group: GroupId, size: Megabytes, filled: Megabytes, synced: Megabytes }
  where 0 <= synced <= filled <= size and size > 0 and (filled < size or synced == size)

pub fn Replica.is_whole(self) -> Bool { @filled == @size }

fn whole_replica(group: GroupId, size: Megabytes) -> Replica {
  Replica { group, size, filled: size, synced: size }
}

fn empty_replica(group: GroupId, size: Megabytes) -> Replica {
  Replica { group, size, filled: 0, synced: 0 }
}

pub type Drive {
  endurance: Megabytes,
  capacity: Megabytes,
  written_before: Megabytes,
  forfeited: Megabytes = 0,  // the endurance that it still had when it failed
  pub readonly wear: Wear,
  pub readonly replicas: List<Replica>,
}
  claim @replicas.sum(replica => replica.size) <= @capacity
  claim every i, replica in @replicas {
    every j in 0..i { @replicas[j].group != replica.group }
  }

  // Wear is never given back, and each byte that a method stores adds to it. `add` is private, and
  // only Drive.new gives it a replica with anything in it.
  claim every method except [add] { counts_its_writes(old self, self) }

pub spec fn Drive.written(self) -> Int {
  @written_before + @wear.workload + @wear.doubled + @wear.copied + @wear.rebuilt
}

spec fn Drive.filled(self) -> Int { @replicas.sum(replica => replica.filled) }

pub spec fn counts_its_writes(before: Drive, after: Drive) -> Bool {
  after.endurance == before.endurance
    and after.forfeited >= before.forfeited
    and after.written() >= before.written()
    and after.written() - before.written() >= after.filled() - before.filled()
}

pub fn Drive.new(fleet: Fleet, specs: DriveSpec, groups: [GroupId]) -> Drive {
  var drive = Drive {
    endurance: specs.endurance,
    capacity: specs.capacity,
    written_before: specs.written,
    wear: Wear {},
    replicas: [],
  }

  // allow(slow-guard): a drive is filled once
  for group in groups { drive.add(whole_replica(group, fleet.groups[group].size)) }
  drive
}

// A new drive of the same model, filled with all that this one holds.
pub fn Drive.replacement(self) -> Drive {
  claim result.wear.total() == result.replicas.sum(replica => replica.filled)

  // A move loses none of its progress, so it lasts no longer than its approval allowed for.
  claim result.replicas == @replicas

  filled = @replicas.sum(replica => replica.filled)
  copied = @replicas.sum(replica => if replica.is_whole() { 0 } else { replica.filled })
  Drive {
    ..copy self,
    written_before: 0,
    forfeited: 0,
    wear: Wear { copied, rebuilt: filled - copied },
  }
}

// The endurance that's left. The write that uses it up is counted in full, so this can be negative.
pub fn Drive.left(self) -> Megabytes {
  claim result == @endurance - @forfeited - @written()

  @endurance - @forfeited - @written_before - @wear.total()
}

pub spec fn Drive.is_used_up(self) -> Bool { @written() >= @endurance - @forfeited }

pub fn Drive.is_worn_out(self) -> Bool {
  claim result == @is_used_up()

  @left() <= 0
}

// A drive that fails is as good as worn out, though nothing is written to it.
pub fn Drive.break_down(edit self) {
  claim @is_used_up() and @written() == (old self).written()

  @forfeited += max(@left(), 0)
}

pub fn Drive.has_whole(self, group: GroupId) -> Bool {
  @replicas.any(replica => replica.group == group and replica.is_whole())
}

fn Drive.position(self, group: GroupId) -> Size {
  @replicas.find_where(replica => replica.group == group) else panic("the drive holds the group")
}

pub fn Drive.replica(self, group: GroupId) -> Replica { @replicas[@position(group)] }

fn Drive.add(edit self, replica: Replica) {
  require not @replicas.any(other => other.group == replica.group)
  require @replicas.sum(other => other.size) + replica.size <= @capacity

  @replicas.push(replica)
}

// Takes the clients' writes to one replica.
pub fn Drive.write(edit self, amount: Megabytes, is_spare_copy: Bool) {
  require amount >= 0
  claim @left() == (old self).left() - amount

  if is_spare_copy { @wear.doubled += amount } else { @wear.workload += amount }
}

pub fn Drive.begin_copy(edit self, group: GroupId, size: Megabytes) {
  // allow(slow-guard): this runs once for each move
  @add(empty_replica(group, size))
}

// Adds the next chunk to a copy, and syncs the one before it. The last chunk is synced at once. A
// chunk that wears the drive out is counted, but can't be read back.
pub fn Drive.write_chunk(edit self, group: GroupId, amount: Megabytes) {
  require amount > 0
  claim @left() == (old self).left() - amount
  claim @replica(group).filled <= (old self).replica(group).filled + amount

  @wear.copied += amount
  if @is_worn_out() { return }

  at = @position(group)
  before = @replicas[at]
  filled = before.filled + amount
  synced = if filled == before.size { filled } else { before.filled }
  @replicas[at] = Replica { ..before, filled, synced }
}

// The wear from a chunk that's lost stays counted.
pub fn Drive.lose_unsynced(edit self) {
  claim @wear == old @wear

  for at in 0..@replicas.size {
    replica = @replicas[at]
    @replicas[at] = Replica { ..replica, filled: replica.synced }
  }
}

pub fn Drive.discard(edit self, group: GroupId) {
  claim @wear == old @wear

  @replicas.retain(replica => replica.group != group)
}
