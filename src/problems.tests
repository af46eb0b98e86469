// A helper for the tests of each file that's read.
import ./sheets { Invalid }

// Returns each problem that reading a file is refused for, after its line.
pub fn problems_of<T: Owned>(read_file: fn() -> T fails Invalid) -> List<Text> {
  _ = read_file() catch e {
    return e.problems.map(problem => "{problem.line}: {problem.message}")
  }

  []
}
