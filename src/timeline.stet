// The laboratory's clock. A cooler takes hours, so time here is simulated: it stands still while
// any task has work to do, and then jumps to the earliest moment that one is waiting for. Tasks
// overlap as they would on a real clock, and a run takes the same laboratory time on any machine.
import tasks
import ./units { Seconds }

pub shared port Timeline = Schedule { now, set_alarm, split, finish_task }

default Timeline = Schedule()

const time_moved = tasks.Notify.new()

pub type Schedule {
  time: Seconds = 0,
  task_count: Size = 1,
  alarms: Heap<Seconds> = Heap(),  // one for each task that's waiting
}

// A clock at 0.
pub fn Schedule.new() -> Schedule { Schedule {} }

fn Schedule.now(self) -> Seconds { @time }

// Returns the time at which the calling task may go on.
fn Schedule.set_alarm(edit self, delay: Seconds) -> Seconds {
  require delay > 0

  due = @time + delay
  @alarms.push(due, (a, b) => a < b)
  @advance()
  due
}

// The calling task is replaced by `count` of them.
fn Schedule.split(edit self, count: Size) {
  require count > 0

  @task_count += count - 1
}

// The last task to finish hands its place back to the one that started it.
fn Schedule.finish_task(edit self) {
  if @task_count == 1 { return }
  @task_count -= 1
  @advance()
}

fn Schedule.advance(edit self) {
  if @alarms.size < @task_count { return }
  @time = @alarms.peek() else panic("there's always a task, and each has an alarm")
  while @alarms.peek() == @time { @alarms.pop((a, b) => a < b) }
  time_moved.wake_all()
}

// The time since the run began.
pub fn now() -> Seconds { Timeline.now() }

pub fn pause(delay: Seconds) {
  if delay <= 0 { return }
  due = Timeline.set_alarm(delay)
  if not time_moved.wait_until(forever, () => Timeline.now() >= due) {
    panic("nothing cancels a task that waits on the laboratory's clock")
  }
}

// Runs `work` for each index at the same time, and returns once they've all finished. The clock
// only knows of tasks that start here, and `work` mustn't start more.
pub fn together<T>(count: Size, work: concurrent fn(Int) -> T) -> List<T> {
  if count == 0 { return [] }
  Timeline.split(count)
  tasks.map_index(count, index => {
    outcome = work(index)
    Timeline.finish_task()
    outcome
  })
}
