part of route

// A keeper is followed from where it's made, so that all its names are known when it gets the file.
pub data Keeper {
  kind: KeeperKind,
  origin: Origin,
  holders: Holders,
  parts: List<(Part, Place)> = [],  // those that hold the file
  is_out_of_sight: Bool = false,    // It may have other names, and so it takes no more files.
}

// One that's `lent` was there when the route began, and nothing but its kind is known of it.
pub type Origin = lent | made | made_in_site

// Who answers for the file. Once it's in a keeper, that's whoever made the keeper.
pub type Blame = opener | site | lender

fn Keeper.new(slot: Slot, kind: KeeperKind, origin: Origin) -> Keeper {
  var holders = Holders()
  holders.set(slot, [Place {}])
  Keeper { kind, origin, holders }
}

fn Keeper.has_file(self) -> Bool { not @parts.is_empty() }

fn State.keeper_in(self, slot: Slot) -> Int? {
  @keepers.find_where(keeper => keeper.holders.is_held_by(slot))
}

// What an action that's meant for any value does to keepers. Returns false if it can't happen.
fn State.follow_keepers(edit self, graph: Graph, action: Action, id: EdgeId) -> Bool {
  if @keepers.is_empty() { return true }
  for edit keeper in @keepers {
    if keeper.is_hidden_by(graph, action) and keeper.lose_sight(graph) { @is_doubted = true }
    if keeper.allows(graph, action) is some(is_allowed) {
      if not is_allowed { return false }
    } else if keeper.has_file() {
      @is_doubted = true
    }

    if action is :wrap(to, from) {
      // Entering a closing() gives the keeper back, and no other wrapper does.
      is_unwrapped = keeper.holders.place_at(from, none)?.is_managed == true
      keeper.holders.set(to, if is_unwrapped { [Place {}] } else { [] })
    } else {
      keeper.holders.follow(action, id)
    }
  }

  true
}

fn Keeper.is_hidden_by(self, graph: Graph, action: Action) -> Bool {
  :object(class) = @kind
  match action {
    :escape(slot, _) | :keeping(:expose(slot, _)) => @holders.has(slot)
    :keeping(:fail_to_keep(store)) => @holders.has(store.value)
    :keeping(:use_member(slot, name, _)) =>
      @method_for(slot, name) is some(method) and graph.shape(class).is_used_by(method.name)
    :pack(_, items) => items.any(item => @holders.is_in_tuple(item))
    :spill(slot) if @holders.is_in_tuple(slot) => true
    :spill(slot) | :take_item(_, slot, _) =>
      @holders.is_held_by(slot) and not graph.shape(class).is_quiet
    else => false
  }
}

// Whether a test can come out this way. It's none if that can't be told.
fn Keeper.allows(self, graph: Graph, action: Action) -> Bool? {
  :object(class) = @kind
  active = graph.shape(class).active
  match action {
    // It may be None, or another of those that were lent.
    :assume(_, _) | :compare(_, _, _) if @origin == :lent and not @has_file() => true
    :assume(slot, fact) if @holders.is_held_by(slot) => match fact.test {
      :is_true => if active.has("__bool__") or active.has("__len__") { none } else { fact.holds }
      :same(_) | :equals(_) | :is_stream => not fact.holds
      :above(_) | :below(_) => none
    }
    :compare(left, right, is_same) => match (
      @holders.is_held_by(left),
      @holders.is_held_by(right),
    ) {
      (true, true) => is_same
      (false, false) => true
      _ if not is_same => true
      else => if @is_out_of_sight or @origin == :lent or active.has("__eq__") {
        none
      } else {
        false
      }
    }
    :has_attribute(slot, name, false) if @holders.is_held_by(slot) =>
      not active.has(name) and @place_of(:attribute(copy name)) is none
    :is_other_than_file(slot) => not (@has_file() and @holders.is_held_by(slot))
    :keeping(:is_other_than_keeper(slot)) => not @holders.is_held_by(slot)
    :keeping(:dispatch(slot, name, method)) =>
      not @holders.has(slot) or @method_for(slot, name) == method
    :keeping(:use_member(slot, name, dispatched)) =>
      @method_for(slot, name) is not some(method) or not dispatched.has(method)
    else => true
  }
}

// What's called for this name, if the slot holds the object. A closing() only passes on its end.
fn Keeper.method_for(self, slot: Slot, name: Str) -> Method? {
  :object(class) = @kind
  if not (try @holders.place_at(slot, none)).is_managed { return Method { class, name } }
  if name == library.with_exit { Method { class, name: "close" } } else { none }
}

// Returns whether it had the file. An object that's closed anyway is closed, as a file would be.
fn Keeper.lose_sight(edit self, graph: Graph) -> Bool {
  had_file = @has_file()
  @is_out_of_sight = true
  :object(class) = @kind
  if graph.shape(class).is_fragile { @parts.clear() }
  had_file
}

fn Keeper.place_of(self, part: Part) -> Place? {
  @parts.first_where(((other, _)) => other == part)?.1
}

fn State.lose_sight(edit self, graph: Graph, is_hidden: fn(Slot) -> Bool) {
  for edit keeper in @keepers {
    if keeper.holders.any(is_hidden) and keeper.lose_sight(graph) { @is_doubted = true }
  }
}

// Returns false if the edge can't be taken.
fn State.step_keeping(edit self, graph: Graph, focus: Focus, keeping: Keeping) -> Bool {
  match keeping {
    :make(slot, kind) => {
      @holders.set(slot, [])
      for edit keeper in @keepers { keeper.holders.set(slot, []) }
      @keepers.push(Keeper(slot, kind, if @is_in_site { :made_in_site } else { :made }))
    }
    :keep(store) => {
      (index, place) = @room_for(store) else return false
      @keepers[index].parts.push_unique((store.part, place))
      if @keepers[index].origin == :lent {
        @blame = :lender
        if graph.body(focus.unit).has_unseen_lenders { @is_doubted = true }
      }

      @blame_site(store.keeper)
    }
    :fail_to_keep(store) => {
      if @room_for(store) is not none { return false }
      if @holders.has(store.value) {
        @is_doubted = true
        @blame_site(store.keeper)
      }
    }
    :replace(slot, part, _) => if @keeper_in(slot) is some(index) {
      @keepers[index].parts.retain(((other, _)) => other != part)
    }
    :fetch(to, from, part) => if @keeper_in(from) is some(index)
        and @keepers[index].place_of(part) is some(place) {
      @holders.set(to, [place])
    }
    :dispatch(slot, _, _) => if @holders.has(slot) { return false }
    :use_member(_, _, _) | :expose(_, _) | :is_other_than_keeper(_) => {}
  }

  true
}

// The helper's own search leaves a file to its caller, if the keeper came from there.
fn State.blame_site(edit self, keeper: Slot) {
  is_own = @keeper_in(keeper) is some(index) and @keepers[index].origin == :made_in_site
  if @is_in_site and @blame == :opener and not is_own { @blame = :site }
}

fn State.leave_site(edit self) {
  @is_in_site = false
  for edit keeper in @keepers {
    if keeper.origin == :made_in_site { keeper.origin = :made }
  }
}

// Whether the slot has the file, or a keeper of it that's new to the caller.
fn State.is_returned_in(self, result: Slot) -> Bool {
  @holders.has(result)
    or @keepers.any(
      keeper => keeper.has_file() and keeper.origin != :lent and keeper.holders.has(result)
    )
}

// The keeper that takes the file, and how the file is wrapped.
fn State.room_for(self, store: Store) -> (Int, Place)? {
  index = try @keeper_in(store.keeper)
  place = try @holders.place_at(store.value, none)
  if @keepers[index].is_out_of_sight { none } else { (index, place) }
}

// Forgets the keepers that nothing refers to, and puts the rest in a standard order.
fn State.tidy_keepers(edit self, graph: Graph) {
  if @keepers.is_empty() { return }
  @lose_sight(graph, slot => graph.exposed.has(slot))
  @keepers.retain(keeper => not keeper.holders.is_empty())
  @keepers.sort_by(keeper => keeper.holders.first_slot()?.number else 0)
}
