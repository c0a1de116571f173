// Races three calls. A scene is long, so a simulation by itself tries only about ten orders of its
// tasks. Here it tries that many for each order of sending the calls, and each gap between them.
import tasks
import server/scenarios { Reply }

// `turns` says when each call is sent, from 0 for the first.
pub data Start { turns: List<Int>, gap: Duration }

// This is long enough that each call is saved before the next is sent.
const long_gap = 10s

pub fn each_start() -> Start {
  Start {
    turns: each<List<Int>>([0, 1, 2], [0, 2, 1], [1, 0, 2], [1, 2, 0], [2, 0, 1], [2, 1, 0]),
    gap: each(0ms, 1ms, 4ms, long_gap),
  }
}

// If so, a test knows who has to win, which shows that all six orders are really reached.
pub fn Start.is_in_turn(self) -> Bool { @gap == long_gap }

// Returns which calls took effect. The rest have to be refused by their own checks, since a 500
// would mean that only a rule of the store had stopped them.
pub fn Start.race(self, call: concurrent fn(Int) -> Reply, refusal: Int = 400) -> List<Bool> {
  statuses = simulate(only: [], () => tasks.map_index(3, i => {
    _ = tasks.sleep(@gap * @turns[i])
    call(i).status()
  }))

  expect statuses.all(status => status == 200 or status == refusal)
  statuses.map(status => status == 200)
}
