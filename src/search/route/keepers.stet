part of route

// A keeper is followed from where it's made, so that all its names are known when it gets the file.
pub data Keeper {
  kind: KeeperKind,
  origin: Origin,
  made: EdgeId? = none,
  is_certain: Bool = true,  // If not, the slot may hold something else.
  holders: Holders,
  parts: List<(Part, Place)> = [],  // those that hold the file
  is_out_of_sight: Bool = false,    // It may have other names, and so it takes no more files.
  free_key: Formula? = none,        // It has just been found not to be in the dict.
  is_shared: Bool = false,          // Its items may be closed out of sight, even later ones.
}

// One that's `lent` was there when the route began, and nothing but its kind is known of it.
pub type Origin = lent | made | made_in_site

// Who answers for the file. Once it's in a keeper, that's whoever made the keeper.
pub type Blame = opener | site | lender

fn Keeper.new(slot: Slot, kind: KeeperKind, origin: Origin) -> Keeper {
  var holders = Holders()
  holders.set(slot, [Place {}])
  Keeper { kind, origin, holders }
}

fn Keeper.has_file(self) -> Bool { not @parts.is_empty() }

fn State.keeper_in(self, slot: Slot) -> Int? { @keepers.find_where(keeper => keeper.is_in(slot)) }

fn State.is_keeper_of_file(self, slot: Slot) -> Bool {
  @keepers.any(keeper => keeper.has_file() and keeper.is_in(slot))
}

// What an edge does to one keeper. If that's `shared`, its items can be closed out of sight. If
// it's `hidden`, anything may be done to it.
type Effect = fits | contradicts | doubtful | shared | hidden

// Returns false if the edge can't be taken.
fn State.follow_keepers(edit self, graph: Graph, action: Action, id: EdgeId) -> Bool {
  // Whether a route may treat an argument as something else is for each caller to say.
  if taken_for_other(action) is some(slot) and @is_open() {
    count = @keepers.size
    @keepers.retain(keeper => keeper.is_certain or keeper.has_file() or not keeper.is_in(slot))
    if @keepers.size < count { @blame = :lender } else { @blame_site(slot) }
  }

  // This settles which kind the slot was lent.
  if action is :keeping(:dispatch(slot, name, method))
      and @keepers.any(keeper => keeper.method_for(slot, name) == method) {
    @keepers.retain(
      keeper => not keeper.is_in(slot)
        or keeper.method_for(slot, name) == method
        or keeper.has_file()
    )
  }

  for edit keeper in @keepers {
    effect = keeper.effect_of(graph, action)
    if effect == :contradicts { return false }
    if effect != :fits and keeper.has_file() { @is_doubted = true }
    if effect == :shared { keeper.is_shared = true }
    if effect == :hidden { keeper.lose_sight(graph) }
    if keeper.kind is :list | :dict { keeper.forget_keys(key => may_change(action, key)) }
    if action is :wrap(to, from) {
      // Entering a closing() gives the keeper back, and no other wrapper does.
      is_unwrapped = keeper.holders.place_in(from)?.is_managed == true
      keeper.holders.set(to, if is_unwrapped { [Place {}] } else { [] })
    } else {
      keeper.holders.follow(action, id)
    }
  }

  true
}

// The slot that the edge takes not to hold a keeper, though it may on other routes.
fn taken_for_other(action: Action) -> Slot? {
  if action is :keeping(:is_other_than_keeper(slot) | :use_member(slot, _, [_, ..])) {
    slot
  } else {
    none
  }
}

fn Keeper.effect_of(self, graph: Graph, action: Action) -> Effect {
  match action {
    :escape(slot, _) | :keeping(:expose(slot, _)) if @holders.has(slot) => :hidden
    :keeping(:fail_to_keep(store)) if @holders.has(store.value) => :hidden
    :pack(_, items) if items.any(item => @holders.is_in_tuple(item)) => :hidden
    :spill(slot) | :keeping(:borrow(slot)) if @holders.is_in_tuple(slot) => :hidden
    :keeping(:is_other_than_keeper(slot)) if @is_in(slot) => :contradicts
    :is_other_than_file(slot) if @is_in(slot) and @has_file() => :contradicts
    :keeping(:dispatch(slot, name, method)) if @holders.has(slot) =>
      fits_if(@method_for(slot, name) == method)
    // It may be None, or another of those that were lent.
    :assume(_, _) | :compare(_, _, _) if @origin == :lent and not @has_file() => :fits
    :assume(slot, fact) if @is_in(slot) and fact.test is :same(_) | :equals(_) | :is_stream =>
      fits_if(not fact.holds)
    else => if @kind is :object(class) {
      @effect_on_object(graph.shape(class), action)
    } else {
      @effect_on_collection(action)
    }
  }
}

fn Keeper.effect_on_object(self, shape: Shape, action: Action) -> Effect {
  match action {
    :keeping(:use_member(slot, name, dispatched))
      if @method_for(slot, name) is some(method) => if dispatched.has(method) {
        :contradicts
      } else if shape.is_used_by(method.name) {
        :hidden
      } else {
        :fits
      }
    :spill(slot) | :take_item(_, slot, _) | :keeping(:borrow(slot))
      if @is_in(slot) and not shape.is_quiet => :hidden
    :assume(slot, fact) if @is_in(slot) => {
      is_true = not shape.active.has("__bool__") and not shape.active.has("__len__")
      if is_true and fact.test == :is_true { fits_if(fact.holds) } else { :doubtful }
    }
    :compare(left, right, is_same) if @is_in(left) and @is_in(right) => fits_if(is_same)
    :compare(left, right, true) if @is_in(left) or @is_in(right) => {
      may_be_same = @is_out_of_sight or @origin == :lent or shape.active.has("__eq__")
      if may_be_same { :doubtful } else { :contradicts }
    }
    :has_attribute(slot, name, false) if @is_in(slot) =>
      fits_if(not shape.active.has(name) and @place_of(:attribute(copy name)) is none)
    else => :fits
  }
}

fn Keeper.effect_on_collection(self, action: Action) -> Effect {
  match action {
    :keeping(:use_member(slot, name, _)) if @is_in(slot) => if library.is_collection_reader(name) {
      :shared
    } else {
      :hidden
    }
    :spill(slot) | :keeping(:unpack(slot)) if @is_in(slot) => :shared
    :assume(slot, fact) if @is_in(slot) and @has_file() => if fact.test == :is_true {
      fits_if(fact.holds)
    } else {
      :doubtful
    }
    :compare(left, right, _) if @is_in(left) or @is_in(right) => :doubtful
    :keeping(:is_empty(slot)) if @is_in(slot) => fits_if(not @has_file())
    :keeping(:lacks_key(slot, key)) if @is_in(slot) and @kind == :dict =>
      fits_if(@place_of(:item(copy key)) is none)
    :keeping(:close_one(slot)) if @is_in(slot) => :doubtful
    else => :fits
  }
}

// Returns whether that may have replaced the file.
fn Keeper.set_item(edit self, key: Formula?) -> Bool {
  free = @free_key.take()
  if free is not none and free == key { return false }
  count = @parts.size
  @parts.retain(((part, _)) => part is not :item(other) or are_different(key, other))
  @parts.size < count
}

fn are_different(key: Formula?, other: Formula?) -> Bool {
  key != other and [key, other].all(each => each is some(formula) and formula.is_plain_constant())
}

// A key is known by its formula, for as long as that gives the same value.
fn Keeper.forget_keys(edit self, is_changed: fn(Formula) -> Bool) {
  if @free_key is some(key) and is_changed(key) { @free_key = none }
  if not @parts.any(((part, _)) => part is :item(some(key)) and is_changed(key)) { return }
  for (part, place) in replace(edit @parts, []) {
    @parts.push_unique(
      if part is :item(some(key)) and is_changed(key) {
        (:item(none), place)
      } else {
        (part, place)
      }
    )
  }
}

fn may_change(action: Action, key: Formula) -> Bool {
  is_variable = key.is_variable()
  match action {
    :fresh(slot) | :assign(slot, _) | :increase(slot) | :disturb(slot, :anything) =>
      key.inputs.has(slot)
    :disturb(slot, _) => key.inputs.has(slot) and not is_variable
    :enter(_) => not key.inputs.is_empty() and not is_variable
    else => false
  }
}

fn fits_if(is_possible: Bool) -> Effect {
  if is_possible { :fits } else { :contradicts }
}

fn Keeper.is_in(self, slot: Slot) -> Bool { @holders.is_held_by(slot) }

// What's called for this name, if the slot holds the object. A closing() only passes on its end.
fn Keeper.method_for(self, slot: Slot, name: Str) -> Method? {
  :object(class) = @kind else return none
  if not (try @holders.place_in(slot)).is_managed { return Method { class, name } }
  if name == library.with_exit { Method { class, name: "close" } } else { none }
}

// An object that's closed anyway is closed, as a file would be. A collection may have been emptied.
fn Keeper.lose_sight(edit self, graph: Graph) {
  @is_out_of_sight = true
  if @kind is not :object(class) or graph.shape(class).is_fragile { @parts.clear() }
}

fn Keeper.place_of(self, part: Part) -> Place? {
  @parts.first_where(((other, _)) => other == part)?.1
}

fn State.lose_sight(edit self, graph: Graph, is_hidden: fn(Slot) -> Bool) {
  for edit keeper in @keepers {
    if not keeper.holders.any(is_hidden) { continue }
    if keeper.has_file() { @is_doubted = true }
    keeper.lose_sight(graph)
  }
}

// A change to a keeper shows under each of its names, even one that's not known to share its value.
fn State.disturb_keepers(edit self, is_changed: fn(Slot) -> Bool, change: Disturbance) {
  for keeper in @keepers {
    if not keeper.holders.any(is_changed) { continue }
    for slot in keeper.holders.slots() { @known.disturb(slot, change) }
  }
}

// The slots that hold a keeper which has no names but those that the route knows.
fn State.keepers_in_sight(self) -> List<Slot> {
  @keepers
    .filter(keeper => keeper.origin != :lent and not keeper.is_out_of_sight)
    .flat_map(keeper => keeper.holders.slots())
}

fn State.is_managed_keeper(self, slot: Slot) -> Bool {
  @keepers.any(keeper => keeper.holders.place_in(slot)?.is_managed == true)
}

// Returns false if the edge can't be taken.
fn State.step_keeping(edit self, graph: Graph, focus: Focus, keeping: Keeping, id: EdgeId) -> Bool {
  match keeping {
    :make(slot, kind) => {
      @holders.set(slot, [])
      for edit keeper in @keepers { keeper.holders.set(slot, []) }
      @keepers.push(Keeper {
        ..Keeper(slot, kind, if @is_in_site { :made_in_site } else { :made }),
        made: id,
      })
    }
    :keep(store) => {
      (index, place) = @room_for(store) else return false
      @keepers[index].parts.push_unique((store.part, place))
      if @keepers[index].is_shared { @is_doubted = true }
      if @keepers[index].origin == :lent {
        @blame = :lender
        if graph.body(focus.unit).has_unseen_lenders { @is_doubted = true }
      }

      @blame_site(store.keeper)
    }
    :fail_to_keep(store) => {
      if @room_for(store) is not none { return false }
      if @holders.has(store.value) {
        @is_doubted = true
        @blame_site(store.keeper)
      }
    }
    :replace(slot, part, _) => if @keeper_in(slot) is some(index) {
      @keepers[index].parts.retain(((other, _)) => other != part)
    }
    :fetch(to, from, :item(_)) => @take_any_item(to, from)
    :next_item(to, from, kind) => if @keepers.any(
      keeper => keeper.is_in(from) and keeper.kind == kind
    ) {
      @take_any_item(to, from)
    }
    :find(list, value, is_found) => if @is_file(value) {
      is_there =
        @keepers.any(keeper => keeper.is_in(list) and keeper.kind == :list and keeper.has_file())
      if not is_there { @is_doubted = true } else if not is_found { return false }
    }
    :fetch(to, from, part) => if @keeper_in(from) is some(index)
        and @keepers[index].place_of(part) is some(place) {
      @holders.set(to, [place])
    }
    :dispatch(slot, _, _) => if @holders.has(slot) { return false }
    :borrow(slot) => if @is_tuple(slot) { @is_doubted = true }
    :lacks_key(slot, key) => if @keeper_in(slot) is some(index) {
      edit keeper = @keepers[index]
      if keeper.kind == :dict and keeper.has_file() { keeper.free_key = key }
    }
    :set_item(slot, key, _) => if @keeper_in(slot) is some(index)
        and @keepers[index].set_item(key) {
      @is_doubted = true
    }
    :look_ahead => {
      is_raided = @keepers.any(
        keeper => keeper.has_file() and keeper.made is some(made) and graph.raids.has((id, made))
      )
      if is_raided { @is_doubted = true }
    }
    :close_all(slot, kind) => if @keeper_in(slot) is some(index) {
      keeper = @keepers[index]
      if keeper.kind == kind and keeper.has_file() and @opener().is_closed_by("close") {
        return false
      }
    }
    :use_member(_, _, _)
      | :expose(_, _)
      | :is_other_than_keeper(_)
      | :is_empty(_)
      | :close_one(_)
      | :unpack(_)
      | :measure(_, _) => {}
  }

  true
}

// Which of a collection's items this is isn't worked out.
fn State.take_any_item(edit self, to: Slot, collection: Slot) {
  keeper =
    @keepers.first_where(each => each.is_in(collection) and each.kind is :list | :dict) else return
  (_, place) = keeper.parts.first() else return
  @holders.set(to, [Place { ..place, is_unsure: true }])
}

// The helper's own search leaves a file to its caller, if the keeper came from there.
fn State.blame_site(edit self, keeper: Slot) {
  is_own = @keeper_in(keeper) is some(index) and @keepers[index].origin == :made_in_site
  if @is_in_site and @blame == :opener and not is_own { @blame = :site }
}

fn State.leave_site(edit self) {
  @is_in_site = false
  for edit keeper in @keepers {
    if keeper.origin == :made_in_site { keeper.origin = :made }
  }
}

// Whether the slot has the file, or a keeper of it that's new to the caller.
fn State.is_returned_in(self, result: Slot) -> Bool {
  @holders.is_sure_of(slot => slot == result)
    or @keepers.any(
      keeper => keeper.has_file() and keeper.origin != :lent and keeper.holders.has(result)
    )
}

// The keeper that takes the file, and how the file is wrapped.
fn State.room_for(self, store: Store) -> (Int, Place)? {
  index = try @keeper_in(store.keeper)
  place = try @holders.place_in(store.value)
  is_fit = (@keepers[index].kind is :object(_)) == (store.part is :attribute(_))
  if @keepers[index].is_out_of_sight or not is_fit { none } else { (index, place) }
}

// Forgets the keepers that nothing refers to, and puts the rest in a standard order.
fn State.tidy_keepers(edit self, graph: Graph) {
  if @keepers.is_empty() { return }
  @lose_sight(graph, slot => graph.exposed.has(slot) and graph.emptiable.has(slot))
  @keepers.retain(keeper => not keeper.holders.is_empty())
  @keepers.sort_by(keeper => keeper.holders.first_slot()?.number else 0)
}
