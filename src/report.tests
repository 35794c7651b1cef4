import ./network { Conditions }
import ./samples { even_fleet }
import ./simulation { Faults }

test gigabytes {
  0         => "0"
  1         => "0.001"
  1_200_000 => "1,200"
  1_234_560 => "1,234.56"
}

test "the extra wear is what the drives were charged, even in the middle of a move" {
  var slow = even_fleet()
  slow.hourly_copy = 1
  perfect = Conditions { lost: 0, repeated: 0, late: 0, max_delay: 1 }
  var run = Simulation(slow, Faults { network: perfect, crashes_per_year: 0, max_downtime: 1 }, 1)
  run.run(2)

  // Each side has copied for 47 hours, and its new replica has taken two days' writes.
  expect extra_wear(run) == """
    Extra wear from moving: 1 exchange, 1 still under way
    Drive       Copied GB  Doubled GB  Extra GB  Of endurance
    d0              0.047         0.6     0.647        0.647%
    d2              0.047         0.2     0.247        0.247%
    All drives      0.094         0.8     0.894        0.224%

    """
}

test "the worst groups are listed first, with their copies in order of wearing out" {
  var mixed = samples.fleet_of(4, [
    samples.group(1, 0, [0, 1, 2]),
    samples.group(1, 1000, [1, 2]),
    samples.group(1, 0, [3]),
  ])
  mixed.drives[2].written = 3000
  perfect = Conditions { lost: 0, repeated: 0, late: 0, max_delay: 1 }
  run = Simulation(mixed, Faults { network: perfect, crashes_per_year: 0, max_downtime: 1 }, 1)
  expect risks(run, Outcome(run)) == """
    Risky groups: copies that wear out less than 10 days apart
    Group   Closest  Copies
    group  one copy  d3 never
    group    3 days  d2 2027-04-07, d1 2027-04-10, d0 never
    group    3 days  d2 2027-04-07, d1 2027-04-10

    """
}
