// Finds the pressure in each room at which the air that comes in matches the air that goes out.
import ./factory { Space, rooms }

// A way for air to pass. It carries `push` m³ an hour from `from` to `to` when their pressures are
// equal, and `ease` more for each pascal by which `from` is higher.
pub data Link { from: Space, to: Space, push: Int, ease: Int }

// In pascals above outdoors, at each Space's position.
pub type Pressures = [F64; 7]

// In whole m³ an hour. It's negative when the air runs backward.
pub fn Link.flow(self, pressures: Pressures) -> Int {
  flow = F64(@push) + F64(@ease) * (pressures[Int(@from)] - pressures[Int(@to)])
  flow.round().to_int() else panic("the pressures are finite")
}

// Each room gives one linear equation. Every room has to have a link to outdoors, which makes the
// matrix diagonally dominant, so that elimination needs no pivoting.
pub fn solve(links: [Link]) -> Pressures {
  var matrix = [[0.0; 7]; 7], pushed_in = [0.0; 7]
  for link in links {
    (from, to, ease) = (Int(link.from), Int(link.to), F64(link.ease))
    matrix[from][from] += ease
    matrix[from][to] -= ease
    matrix[to][to] += ease
    matrix[to][from] -= ease
    pushed_in[from] -= F64(link.push)
    pushed_in[to] += F64(link.push)
  }

  // Outdoors comes after the rooms and stays at 0, so its row and column are left out.
  for pivot in 0..rooms.size {
    for row in pivot + 1..rooms.size {
      factor = matrix[row][pivot] / matrix[pivot][pivot]
      for column in pivot..rooms.size { matrix[row][column] -= factor * matrix[pivot][column] }
      pushed_in[row] -= factor * pushed_in[pivot]
    }
  }

  var pressures = [0.0; 7]
  for row in reverse 0..rooms.size {
    var rest = pushed_in[row]
    for column in row + 1..rooms.size { rest -= matrix[row][column] * pressures[column] }
    pressures[row] = rest / matrix[row][row]
  }

  pressures
}
