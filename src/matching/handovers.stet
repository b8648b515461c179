// Builds a script's Holdings from its tree: how a file may get into what its functions give to
// another script.
//
// Unlike the walks in trace/, it records how each value holds the one before, as in a tuple or an
// attribute, and it can't finish until every script is known. DESIGN.md compares the four.
import /src/python/library { Opener, Passing }
import /src/syntax/tree { Node }
import /src/trace/meanings { Meaning, Meanings }
import /src/trace/names { Names, Slot, UnitId }
import ./borders
import ./closings { Closing }
import ./holdings { Form, Holdings, Layer, Way, any_item }
import ./mentions { Access, Label }

// A place that a file may pass on its way out of the script.
// A global is a separate waypoint in each unit, since only a file that the call itself opens
// counts.
type Waypoint =
  | node(id: Int)
  | variable(Slot, UnitId)
  | stored(Slot, UnitId)  // what's put into the variable's value
  | changed(id: Int)      // what's put into any other expression's
  | result(UnitId)        // A class's is its object.
  | captured(UnitId)      // by a function, from the one around it
  | input(Label)
  | opener  // the result of any of the library's openers

type HoldingsBuilder {
  names: read Names,
  meanings: read Meanings,
  closed: Map<Int, Closing>,
  unit: UnitId,
  sources: Map<Waypoint, List<(Waypoint, Way)>> = Map(),
}

// The `unclosed` are the calls, by node, that open something and may leave it open.
pub fn trace(names: Names, meanings: Meanings, unclosed: Map<Int, Opener>) -> Holdings {
  closed = closings.closed_targets(names.units[0].node)
  var builder = HoldingsBuilder { names, meanings, closed, unit: UnitId.at(names.units, 0) }
  for id: UnitId, unit in names.units {
    builder.unit = id
    if unit.node.kind == :class_def {
      builder.visit_class(unit.node)
    } else if unit.node.kind != :module {
      builder.visit_function(unit.node)
    }
  }

  builder.holdings(unclosed)
}

// Keeps just the waypoints that lead to something that another script can call.
fn HoldingsBuilder.holdings(self, unclosed: Map<Int, Opener>) -> Holdings {
  var holdings = Holdings {}, numbers = Map<Waypoint, Int>(), waypoints = List<Waypoint>()
  for (supplier, meaning) in borders.offered(@names, @meanings) {
    waypoint = result_of(meaning) else continue
    holdings.outputs.get_or_insert(number_of(waypoint, edit numbers, edit waypoints), [])
      .push(supplier)
  }

  var to = 0
  while to < waypoints.size {
    match waypoints[to] {
      :input(label) => holdings.inputs[label] = to
      :opener => holdings.opened.push((to, :file))
      :node(id) => if unclosed.get(id) is some(opener) {
        holdings.opened.push((to, form_of(opener)))
      }
      else => {}
    }

    for (source, way) in @sources.get(waypoints[to]) else [] {
      holdings.steps.get_or_insert(number_of(source, edit numbers, edit waypoints), [])
        .push((to, way))
    }

    to += 1
  }

  holdings.drop_idle_steps()
  holdings
}

fn number_of(
  waypoint: Waypoint,
  edit numbers: Map<Waypoint, Int>,
  edit waypoints: List<Waypoint>,
) -> Int {
  number = numbers.get_or_insert(waypoint, waypoints.size)
  if number == waypoints.size { waypoints.push(waypoint) }
  number
}

fn result_of(callee: Meaning) -> Waypoint? {
  match callee {
    :function(unit) | :method(unit) | :class(unit) => :result(unit)
    :external(name) if library.is_listed_opener(name) => :opener
    else => none
  }
}

fn form_of(opener: Opener) -> Form {
  match library.handles_of(opener) {
    :alone => if opener == :connection { :connection } else { :file }
    :first_of_pair => :inside([:item(0)])
    :second_of_pair => :inside([:item(1)])
    :both_of_pair => :inside([any_item])
  }
}

fn HoldingsBuilder.link(edit self, from: Waypoint, to: Waypoint, way: Way = :same) {
  @sources.get_or_insert(to, []).push((from, way))
}

fn HoldingsBuilder.pass(edit self, value: Node, to: Waypoint, way: Way = :same) {
  if value.kind != :constant { @link(@waypoint_of(value), to, way) }
}

fn HoldingsBuilder.waypoint_of(self, node: Node) -> Waypoint {
  if @variable_in(node) is some((slot, unit)) { :variable(slot, unit) } else { :node(node.id) }
}

fn HoldingsBuilder.variable_in(self, node: Node) -> (Slot, UnitId)? {
  slot = try @names.variable_of(node)
  (slot, if Int(slot.owner) == 0 { @unit } else { slot.owner })
}

// The value goes into an object, and so into the variable that the object is reached from.
fn HoldingsBuilder.put(edit self, value: Waypoint, object: Node, way: Way) {
  if @variable_in(object) is some((slot, unit)) {
    @link(value, :stored(slot, unit), way)
    @link(:stored(slot, unit), :variable(slot, unit))
  } else if object.kind is :attribute | :subscript | :call {
    @link(value, :changed(object.id), way)
    outer = if object.kind == :call {
      object.child("func").optional("value") else return
    } else {
      object.child("value")
    }

    @put(
      :changed(object.id),
      outer,
      :into(if object.kind == :call { any_item } else { layer_of(object) }),
    )
  }
}

// An object has what its bases' objects have.
fn HoldingsBuilder.visit_class(edit self, class: Node) {
  for base in class.all("bases") {
    @call(if base.kind == :subscript { base.child("value") } else { base }, :result(@unit))
  }
}

fn HoldingsBuilder.visit_function(edit self, function: Node) {
  for parameter in function.child("args").children {
    if parameter.kind != :parameter { continue }
    slot = @names.slot(parameter, parameter.word()) else continue
    if @names.class_with_self(slot) is some(class) {
      @link(:stored(slot, @unit), :result(class), @way_to_object(class, function.word()))
    } else {
      @link(:stored(slot, @unit), :result(@unit), :set_aside)
    }
  }

  for statement in function.all("body") { @visit(statement) }
  if function.kind == :lambda { @pass(function.child("body"), :result(@unit)) }
}

// What a method stores is only in the object once it's called, but a base may call it unseen.
fn HoldingsBuilder.way_to_object(self, class: UnitId, method: Str) -> Way {
  has_base = @names.units[class].node.all("bases").any(base => base.word() != "object")
  is_at_once = method is "__init__" | "__post_init__"
    or (has_base and method is not "__enter__" | "__aenter__")
  if is_at_once { :same } else { :deferred(method) }
}

fn HoldingsBuilder.visit(edit self, node: Node) {
  (here, is_read) = (Waypoint.node(node.id), node.words.last() != "Store")
  match node.kind {
    :lambda => return @link(:captured(@names.unit_of(node)), here)
    _ if node.kind.is_definition() => {
      slot = @names.slot(node, node.word()) else return
      return @link(:captured(@names.unit_of(node)), :variable(slot, @unit))
    }
    :identifier => if @variable_in(node) is some((_, owner)) and owner != @unit {
      @pass(node, :captured(@unit), hidden)
    }
    :assign | :ann_assign | :named_expr => if node.optional("value") is some(value) {
      @pass(value, here)
      for target in node.all("targets") + node.all("target") {
        match @closed.get(target.id) {
          none => @pass(value, @waypoint_of(target))
          some(:by_with) => @pass(value, @waypoint_of(target), :past_with)
          some(:by_close) => {}
        }
      }
    }
    :aug_assign => @put(@waypoint_of(node.child("value")), node.child("target"), :regrouped)
    :for_stmt | :async_for | :comprehension =>
      @pass(node.child("iter"), @waypoint_of(node.child("target")), :out_of(any_item))
    :with_item => if node.optional("optional_vars") is some(target)
        and node.child("context_expr").optional("func")?.word() != "closing" {
      @pass(node.child("context_expr"), @waypoint_of(target), :past_with)
    }
    :return_stmt => for value in node.children { @pass(value, :result(@unit)) }
    :yield => for value in node.children { @pass(value, :result(@unit), :into(any_item)) }
    :yield_from => @pass(node.child("value"), :result(@unit), :regrouped)
    :if_exp | :bool_op | :await => for child in node.children {
      if child.field != "test" { @pass(child, here) }
    }
    :bin_op => for child in node.children { @pass(child, here, :regrouped) }
    :tuple | :list | :set | :dict | :list_comp | :set_comp | :dict_comp | :generator_exp =>
      @visit_items(node, is_read)
    :starred if is_read => @pass(node.child("value"), here, :out_of(any_item))
    :starred => @link(here, @waypoint_of(node.child("value")), :into(any_item))
    :attribute | :subscript if not is_read => @put(here, node.child("value"), :into(layer_of(node)))
    :attribute | :subscript => {
      is_slice = node.optional("slice")?.kind == :slice
      @pass(node.child("value"), here, if is_slice { :regrouped } else { :out_of(layer_of(node)) })
      if library.is_inner_file(node.word()) or library.is_process_stream(node.word()) {
        @pass(node.child("value"), here, :wrapped)
      }
    }
    :call => @visit_call(node)
    else => {}
  }

  for child in node.children { @visit(child) }
}

const hidden = Way.into(:unknown)

fn layer_of(lookup: Node) -> Layer {
  if lookup.kind == :attribute { return :attribute(lookup.word()) }
  if lookup.child("slice").words is ["int", digits] { :item(digits.to_int()) } else { any_item }
}

fn HoldingsBuilder.visit_items(edit self, node: Node, is_read: Bool) {
  is_fixed =
    (node.kind == :tuple or not is_read) and node.children.all(item => item.kind != :starred)
  for index, item in node.children {
    layer: Layer = if is_fixed { :item(index) } else { any_item }
    if is_read {
      @pass(item, :node(node.id), :into(layer))
    } else {
      @link(:node(node.id), @waypoint_of(item), :out_of(layer))
    }
  }
}

// The waypoint gets the result of calling this.
fn HoldingsBuilder.call(edit self, callee: Node, to: Waypoint) {
  for meaning in @meanings.of(@names, callee) {
    if result_of(meaning) is some(result) { @link(result, to) }
    @call_by_name(callee, meaning, to)
  }
}

// A wrong match here would be passed on to every caller. So each kind of object is taken to be
// vaguer than it is for a finding.
fn HoldingsBuilder.call_by_name(edit self, callee: Node, meaning: Meaning, to: Waypoint) {
  for mention in mentions.mentions_in(@names, callee, meaning) {
    if mention.access == :vague { continue }
    access: Access = if mention.access == :on_other { :vague } else { mention.access }
    for name in mention.names { @link(:input(Label { name, access }), to) }
  }
}

fn HoldingsBuilder.visit_call(edit self, call: Node) {
  (callee, here) = (call.child("func"), Waypoint.node(call.id))
  arguments = call.all("args") + call.all("keywords").map(keyword => keyword.child("value"))
  if @meanings.class_named(@names, callee) is some(class) {
    @link(:result(class), here)
    return @pass_arguments(call, hidden)
  }

  for meaning in @meanings.of(@names, callee) {
    @call_by_name(callee, meaning, here)
    way = match meaning {
      :function(unit) | :method(unit) => {
        @call_own(call, unit, is_bound: meaning is :method(_))
        hidden
      }
      :class(class) => {
        @link(:result(class), here)
        hidden
      }
      :external("map") => {
        @call(arguments.first() else continue, :node(callee.id))
        @link(:node(callee.id), here, :into(any_item))
        continue
      }
      :external(name) => way_of(library.passing_by_function(name) else continue)
      _ if callee.kind == :attribute => @call_method(call, arguments) else continue
      else => Way.given
    }

    @pass_arguments(call, way)
  }
}

// What's kept from a keyword is likely to be in an attribute of that name.
fn HoldingsBuilder.pass_arguments(edit self, call: Node, way: Way) {
  for argument in call.all("args") { @pass(argument, :node(call.id), way) }
  for keyword in call.all("keywords") {
    named = if way == hidden { Way.into(:attribute(keyword.word())) } else { way }
    @pass(keyword.child("value"), :node(call.id), named)
  }
}

fn HoldingsBuilder.call_own(edit self, call: Node, unit: UnitId, is_bound: Bool) {
  @link(:result(unit), :node(call.id))
  var given = @names.arguments_for(call, unit, if is_bound { 1 } else { 0 })
  if is_bound
      and call.child("func").optional("value") is some(receiver)
      and @names.units[unit].parameter_for(0, none) is some(first)
      and @names.slot(first, first.word()) is some(slot) {
    for (_, argument) in given { @put(@waypoint_of(argument), receiver, :given) }
    given.push((slot, receiver))
  }

  for (parameter, argument) in given { @put(:stored(parameter, unit), argument, :same) }
}

// Returns how the result may have the arguments.
fn HoldingsBuilder.call_method(edit self, call: Node, arguments: [Node]) -> Way? {
  (name, object, here) =
    (call.child("func").word(), call.child("func").child("value"), Waypoint.node(call.id))
  class = @variable_in(object).map(((slot, _)) => @names.class_with_self(slot)) else none
  @put(if class is some(own) { :result(own) } else { @waypoint_of(object) }, object, :called(name))
  @pass(object, here, :called(name))
  if name == "__init__" and @names.units[@unit].parent is some(parent) {
    for argument in arguments { @pass(argument, :result(parent), hidden) }
  }

  if library.stores_arguments(name) {
    for argument in arguments { @put(@waypoint_of(argument), object, :into(any_item)) }
  }

  if library.passing_of_object(name) is some(passing) { @pass(object, here, way_of(passing)) }
  library.passing_of_arguments(name).map(way_of)
}

table way_of(passing: Passing) -> Way {
  :gives_back => :same
  :wraps      => :wrapped
  :regroups   => :regrouped
  :pairs      => :paired
  :picks      => :out_of(any_item)
  :holds      => hidden
  :may_hold   => :given
}
