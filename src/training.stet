// Who may work which machine, and the courses that a player can book to change that.
// A function whose name ends in _spec says, for claims, what the one without that ending computes.
import json { Json }
import server/store
import ./factory { Day, Machine }
import ./refusal { Refusal }
import ./rota { Hour, Task, Weekday, Worker }
import ./swaps { Swap, tasks_with }

pub const max_courses = 2
pub const course_days = 3

// A course that's booked late is ready only after the month is over.
pub data Course is Json { worker: Worker, machine: Machine, ready_on_day: Int }

// In the order booked.
pub type Training { pub readonly courses: List<Course> = [] }
  claim @courses.size <= max_courses

pub Training is store.Row

pub fn Training.new() -> Training { Training {} }

// Everyone starts out trained on the machines in their own week in the handbook.
fn starts_trained(worker: Worker, machine: Machine) -> Bool {
  Weekday.all.any(weekday => rota.tasks_of(worker, weekday).any(task => task.machine == machine))
}

spec fn starts_trained_spec(worker: Worker, machine: Machine) -> Bool {
  any weekday: Weekday {
    any task in rota.tasks_of(worker, weekday) { task.machine == machine }
  }
}

pub fn Training.is_trained_on(self, worker: Worker, machine: Machine, day: Int) -> Bool {
  claim result == @is_trained_on_spec(worker, machine, day)

  starts_trained(worker, machine) or @courses.any(course => {
    course.worker == worker and course.machine == machine and course.ready_on_day <= day
  })
}

pub spec fn Training.is_trained_on_spec(self, worker: Worker, machine: Machine, day: Int) -> Bool {
  starts_trained_spec(worker, machine) or any course in @courses {
    course.worker == worker and course.machine == machine and day >= course.ready_on_day
  }
}

// A task without a machine needs no training.
fn Training.is_trained_for_task(self, worker: Worker, task: Task, day: Int) -> Bool {
  machine = task.machine else return true
  @is_trained_on(worker, machine, day)
}

spec fn Training.is_trained_for_task_spec(self, worker: Worker, task: Task, day: Int) -> Bool {
  if task.machine is some(machine) { @is_trained_on_spec(worker, machine, day) } else { true }
}

// Whether each of the two is trained for what they take over from the other.
pub fn Training.is_trained_for_swap(self, swap: Swap, day: Int) -> Bool {
  claim result == @is_trained_for_swap_spec(swap, day)

  rota.hours.all(hour => {
    if not swap.hours.has(hour + 1) { return true }
    @is_trained_for_task(swap.worker, rota.tasks_of(swap.cover, swap.weekday)[hour], day)
      and @is_trained_for_task(swap.cover, rota.tasks_of(swap.worker, swap.weekday)[hour], day)
  })
}

pub spec fn Training.is_trained_for_swap_spec(self, swap: Swap, day: Int) -> Bool {
  every hour in 0..8 {
    if swap.hours.has(hour + 1) {
      @is_trained_for_task_spec(swap.worker, rota.tasks_of(swap.cover, swap.weekday)[hour], day)
        and @is_trained_for_task_spec(
          swap.cover,
          rota.tasks_of(swap.worker, swap.weekday)[hour],
          day,
        )
    }
  }
}

// Whether a worker neither starts out trained on a machine, nor is booked on it.
pub spec fn Training.needs_course(self, worker: Worker, machine: Machine) -> Bool {
  not starts_trained_spec(worker, machine)
    and every course in @courses { course.worker != worker or course.machine != machine }
}

pub spec fn Training.can_book(self, worker: Worker, machine: Machine) -> Bool {
  @courses.size < 2 or not @needs_course(worker, machine)
}

// Booking someone who's already trained or booked changes nothing, so a request can be repeated
// safely.
pub fn Training.book(edit self, worker: Worker, machine: Machine, today: Day) {
  claim succeeds == (old self).can_book(worker, machine)
  claim if succeeds and (old self).needs_course(worker, machine) {
    @courses == old @courses + [Course { worker, machine, ready_on_day: today + 3 }]
  } else {
    @courses == old @courses
  }

  is_booked = @courses.any(course => course.worker == worker and course.machine == machine)
  if is_booked or starts_trained(worker, machine) { return }
  if @courses.size == max_courses { fail Refusal.no_course_left }
  @courses.push(Course { worker, machine, ready_on_day: today + course_days })
}

pub proof fn nobody_is_untrained(
  training: Training,
  swaps: [Swap],
  day: Int,
  worker: Worker,
  weekday: Weekday,
  hour: Hour,
) {
  require every swap in swaps { training.is_trained_for_swap_spec(swap, day) }

  claim if tasks_with(swaps, worker, weekday)[hour].machine is some(machine) {
    training.is_trained_on_spec(worker, machine, day)
  }
}
