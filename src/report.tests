import ./network { Conditions }
import ./samples { even_fleet }
import ./simulation { Faults }

test gigabytes {
  0         => "0"
  1         => "0.001"
  1_200_000 => "1,200"
  1_234_560 => "1,234.56"
}

test "the extra wear is what the drives were charged, even in the middle of a move" {
  var slow = even_fleet()
  slow.hourly_copy = 1
  perfect = Conditions { lost: 0, repeated: 0, late: 0, max_delay: 1 }
  var run = Simulation(slow, Faults { network: perfect, crashes_per_year: 0, max_downtime: 1 }, 1)
  run.run(2)

  // Each side has copied for 47 hours, and its new replica has taken two days' writes.
  expect extra_wear(run) == """
    Extra wear from moving: 1 exchange, 1 still under way
    Drive       Copied GB  Doubled GB  Extra GB  Of endurance
    d0              0.047         0.6     0.647        0.647%
    d2              0.047         0.2     0.247        0.247%
    All drives      0.094         0.8     0.894        0.224%

    """
}
