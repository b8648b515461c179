// Only so many calls are checked against their arguments. A route has to guess how any other one
// ends, and this finds the guesses that a loss would depend on.
import /src/graph/copies { Copies }
import /src/graph/graph { EdgeId, Graph }
import /src/trace/names { Slot }
import ./route { Focus, Key }
import ./search { Route }

// What an edge takes for granted about an unchecked call.
type Guess =
  | failure  // It, or a use of its result, fails where it needn't.
  | ending   // It returns. Or it never does, and raises this exception and not another.
  | answer   // Its result passes a test.

// The states that routes can reach, by number, with the steps between them.
data Ways {
  steps: List<List<Step>> = [],
  has_file: List<Bool> = [],
  closing: List<Int> = [],  // those whose next step may close the file, or put it out of sight
  losing: List<Int> = [],
}

data Step { edge: EdgeId, guess: Guess?, to: Int }

// It's empty if this leak depends on none. The `tested` slots may show what another ending would
// lead to, so they're remembered unless that takes more than the script's allowance of states.
pub fn guesses_to_doubt(
  graph: Graph,
  focus: Focus,
  leak: Route,
  tested: Set<Slot>,
  limit: Int,
) -> Set<EdgeId> {
  checked = Set.of(focus.entered + leak.edges.filter(id => graph.edges[id].action is :enter(_)))
  passes_unchecked =
    leak.edges.any(id => graph.edges[id].action is :pass_over(call) and not checked.has(call))
  if not passes_unchecked { return Set() }

  guesses = guesses_in(graph, checked)
  ways = explore(graph, Focus { ..focus, remembered: :only(copy tested) }, guesses, 0)
    else explore(graph, focus, guesses, limit)
    else return Set.of(guesses.keys())

  // A failure always counts. If the file is lost without it too, then another route shows that.
  var decisive = Set.of(guesses.keys().filter(id => guesses.get(id) == :failure))
  decisive.extend(ways.turning_points())

  // A likely leak mustn't rest on a guess just because another exception could lose the file
  // anyway.
  calm = ways.steps.map(
    steps => steps.filter(step => step.guess is not none or not raises(graph, step.edge))
  )
  decisive.extend(Ways { ..ways, steps: calm }.turning_points())
  if leak.edges.any(id => decisive.has(id)) { decisive } else { Set() }
}

fn guesses_in(graph: Graph, checked: Set<EdgeId>) -> Map<EdgeId, Guess> {
  var guesses = Map<EdgeId, Guess>(), results = List<Slot>()
  for passed in graph.passed_calls {
    if checked.has(passed.entering) { continue }
    results.push(passed.call.result)
    endings = graph.exits[passed.at]
    can_return = not endings.all(id => raises(graph, id))
    for id in endings {
      guesses[id] = if can_return and raises(graph, id) { :failure } else { :ending }
    }
  }

  unknown = Copies(graph, counts_parts: true).reached_by(results)
  for id: EdgeId, edge in graph.edges {
    if edge.action is :assume(slot, _) and unknown.has(slot) {
      only_fails = graph.exits[edge.to] is [next] and raises(graph, next)
      guesses[id] = if only_fails { :failure } else { :answer }
    }
  }

  guesses
}

fn raises(graph: Graph, id: EdgeId) -> Bool { graph.edges[id].action is :raise(_) }

// It's none if there are too many states.
fn explore(graph: Graph, focus: Focus, guesses: Map<EdgeId, Guess>, limit: Int) -> Ways? {
  trusting = Focus { ..focus, guesses: Set() }
  var states: List<Key> = [search.start_of(graph, trusting)]
  var numbers = Map.of_pairs([(states[0], 0)])
  var ways = Ways {}
  while ways.steps.size < states.size {
    if states.size > search.max_states(graph, limit) { return none }
    number = ways.steps.size
    var steps = List<Step>()
    for edge in graph.exits[states[number].at] {
      action = graph.edges[edge].action
      match states[number].after(graph, trusting, edge) {
        // A doubt about a test is no sign that the file gets closed.
        :goes_on(after) if not after.is_doubted or action is :assume(_, _) => {
          next = Key { ..after, is_doubted: false }
          to = numbers.get_or_insert(next, states.size)
          if to == states.size { states.push(next) }
          steps.push(Step { edge, guess: guesses.get(edge), to })
        }
        :goes_on(_) | :handed_on(_) => ways.closing.push(number)
        :stops => if action is :close(_, _) | :keeping(:close_all(_, _)) {
          ways.closing.push(number)
        }
        :lost(_, _) => ways.losing.push(number)
        :recurses | :needs_history => {}
      }
    }

    ways.steps.push(steps)
    ways.has_file.push(states[number].opened is not none and not states[number].is_in_site)
  }

  ways
}

// The guesses after which the file can be lost however the later calls end, though it couldn't be
// before. Also those that decide whether it's opened, if something may then close it.
fn Ways.turning_points(self) -> List<EdgeId> {
  may_close = @leading_to(@closing, barred: Set())
  never_closed = @leading_to(@losing, barred: Set()).difference(may_close)
  can_lose = @leading_to(@losing + never_closed.keys(), barred: may_close)

  var found = List<EdgeId>()
  for state in may_close {
    decides_open = not @has_file[state]
      and @steps[state].any(step => step.guess == :answer and not may_close.has(step.to))
    for step in @steps[state] {
      is_turning = decides_open or (can_lose.has(step.to) and not can_lose.has(state))
      if step.guess is not none and is_turning { found.push(step.edge) }
    }
  }

  found
}

// The states from which a route leads to one of the goals. It may not make a guess if another one
// there would give a barred state that doesn't lead to a goal.
fn Ways.leading_to(self, goals: [Int], barred: Set<Int>) -> Set<Int> {
  var earlier = List.filled(@steps.size, List<Int>())
  for state, steps in @steps {
    for step in steps { earlier[step.to].push(state) }
  }

  var found = Set<Int>(), waiting = copy goals
  while waiting.pop() is some(state) {
    if not found.add(state) { continue }
    for before in earlier[state] {
      steps = @steps[before]
      may_guess =
        steps.all(step => step.guess is none or found.has(step.to) or not barred.has(step.to))
      if steps.any(step => found.has(step.to) and (step.guess is none or may_guess)) {
        waiting.push(before)
      }
    }
  }

  found
}
