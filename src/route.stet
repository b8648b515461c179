// Follows one file along one route. `State.step` is the only place that says what an edge does.
import ./graph { Action, EdgeId, Graph, Point }
import ./names { Slot }

pub type Outcome =
  | goes_on
  | stops      // The edge can't be taken, or there's nothing more to learn after it.
  | lost       // The file is open, and nothing that's followed refers to it.
  | handed_on  // The unit has ended, and its caller has the file.

pub data State {
  at: Point,
  is_open: Bool = false,
  holders: List<Slot> = [],  // the slots that refer to the file, in order
  doubt: EdgeId? = none,     // the first edge after which a loss isn't certain
}

// States with equal keys have the same future.
pub data Key { at: Point, is_open: Bool, holders: List<Slot>, is_doubted: Bool }

pub fn State.key(self) -> Key {
  Key { at: @at, is_open: @is_open, holders: @holders, is_doubted: @doubt is not none }
}

// `site` is the edge that opens the file to follow.
pub fn State.step(edit self, graph: Graph, site: EdgeId, id: EdgeId) -> Outcome {
  edge = graph.edges[id]
  @at = edge.to
  match edge.action {
    :nothing => {}
    :fresh(slot) => @set_holder(slot, false)
    :assign(to, from) | :wrap(to, from) => @set_holder(to, @holders.has(from))
    :drop_temporaries(first) => {
      @holders.retain(slot => slot.owner != first.owner or slot.number < first.number)
    }
    :open(slot, opener) => {
      if @is_open or id != site { return :stops }
      @is_open = true
      @set_holder(slot, true)
      if opener == :unsure { @add_doubt(id) }
    }
    :close(slot) => if @holders.has(slot) { return :stops }
    :escape(slot, _) => if @holders.has(slot) { @add_doubt(id) }
    :doubt(_) => if @is_open { @add_doubt(id) }
    :leave => {
      if not @is_open { return :stops }
      if @holders.has(graph.body(edge.unit).result) { return :handed_on }
      if @holders.any(slot => slot.owner != edge.unit) { @add_doubt(id) }
      return :lost
    }
  }

  if @is_open and @holders.is_empty() { :lost } else { :goes_on }
}

fn State.set_holder(edit self, slot: Slot, holds: Bool) {
  @holders.retain(holder => holder != slot)
  if holds {
    @holders.push(slot)
    @holders.sort_by(holder => holder.number)
  }
}

fn State.add_doubt(edit self, id: EdgeId) { @doubt = @doubt else id }
