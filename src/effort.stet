// Each test can double the number of branches, so a short function could use up the machine. These
// limits refuse it instead.
import tasks
import ./syntax { Refusal }

// Finding the branches may take this much of the processor's time, and so may matching them.
pub const max_time = 60s

pub const max_memory_to_find = 256 << 20

pub inline fn limit_or_refuse<R: Copy + Owned, E: Copy>(
  time: Duration = max_time,
  memory: Int = Size.max_items(),
  work: concurrent fn() -> R fails E,
) -> R {
  limits = tasks.Limits { cpu: :total(time), memory }
  tasks.isolated(limits: limits, work) catch tasks.StopReport(stop) { fail too_large(stop) }
}

fn too_large(stop: tasks.StopReport) -> Refusal {
  if stop.reason is not :memory | :cpu { panic("the work on the branches was stopped by a bug") }
  Refusal { line: none, message: "the function is too large to check: {stop}" }
}
