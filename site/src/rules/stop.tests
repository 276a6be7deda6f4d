import ./fixtures { job_on, stages }
import ./machine { Machine }

test "a walk takes each step in turn, and then reverses each, from the last" {
  job = job_on(Machine(stages()), ["stage/ring"])
  expect [0, 1, 2, 3].filter_map(number => stop_at(job, number)) == [
    Stop { number: 0, direction: :taking_off, step: 0 },
    Stop { number: 1, direction: :taking_off, step: 1 },
    Stop { number: 2, direction: :putting_back, step: 1 },
    Stop { number: 3, direction: :putting_back, step: 0 },
  ]
  expect stop_at(job, -1) is none and stop_at(job, 4) is none
}
