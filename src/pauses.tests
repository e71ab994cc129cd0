// Holds some work up at each of its file operations in turn, while something else happens.
import sim

// The test is run again for each operation, up to a number that has to be more than `work` makes.
// `meanwhile` is given the caller to pass to `sim.kill`, and its result is none if `work` ended
// before that operation. It may need a lock that's held, and after 10 s of waiting it'd say so.
pub fn at_each_file_operation<A, B>(
  most_operations: Int,
  work: concurrent fn() -> A,
  meanwhile: concurrent fn(Int) -> B,
  first_operation: Int = 1,
  longest_pause: Duration = 5s,
) -> (A, B?) {
  operation = each(first_operation..=most_operations)
  results = sim.pause_at_file_operation(operation, longest_pause, work, meanwhile)

  // The work really is held up, and none of its operations is left out.
  if operation == first_operation { expect results.1 is not none }
  if operation == most_operations { expect results.1 is none }
  results
}
