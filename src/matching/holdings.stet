// How a file that a call opens can get into what that call gives its caller, whichever route is
// taken. It's worked out for each script alone, and followed once all the scripts are known.
import ./borders { Supplier }
import ./mentions { Label }

// How a value holds a file.
pub type Form =
  | file
  | connection           // It's a file that outlasts a `with`.
  | inside(List<Layer>)  // from the outermost layer
  | later(method: Text)  // It has none until this is called.
  | aside                // It's a call's result, and the file is in one of that call's arguments.

// A part of a value that another is inside.
// Nothing is taken to come back out of an `unknown` layer, or all that's read from it would count.
pub type Layer = attribute(Text) | item(index: Int?) | unknown

pub const any_item = Layer.item(none)

// Any further in is an unknown layer, since a loop can nest a value without end.
const max_depth = 3

// How one value is made from another.
pub type Way =
  | same
  | wrapped    // It's another face of a file, and has nothing else that's in a value.
  | past_with  // The value has been through a `with`.
  | into(Layer)
  | out_of(Layer)
  | regrouped  // It has a collection's items, though not a file's lines.
  | paired     // The same, and each is in a tuple.
  | given      // It's the result of a function that isn't known, which may keep a file.
  | deferred(method: Text)
  | called(method: Text)
  | set_aside

pub fn Form.after(self, way: Way) -> Form? {
  is_file = self is :file | :connection
  layers = if self is :inside(path) { copy path } else { List<Layer>() }
  match (self, way) {
    (:aside, _) => none
    (_, :same) => self
    (:later(method), :called(name)) if method == name => :inside([:unknown])
    (:later(_), _) => none
    (_, :wrapped) if is_file => self
    (_, :given) if is_file => :inside([:unknown])
    (:connection, :past_with) => self
    (_, :into(layer)) => inside([layer] + layers)
    (:inside([layer, ..]), :out_of(taken)) if may_be_same(layer, taken) => inside(layers[1..])
    (:inside([:item(_), ..]), :regrouped) => inside([any_item] + layers[1..])
    (:inside([:item(_), ..]), :paired) => inside([any_item, any_item] + layers[1..])
    (_, :deferred(method)) => :later(method)
    (_, :set_aside) => :aside
    else => none
  }
}

fn inside(layers: [Layer]) -> Form {
  if layers.is_empty() { return :file }
  known = min(layers.find(:unknown) else layers.size, max_depth)
  :inside(if known == layers.size { copy layers } else { layers[..known] + [Layer.unknown] })
}

fn may_be_same(one: Layer, other: Layer) -> Bool {
  one == other or (one, other) is (:item(none), :item(_)) | (:item(_), :item(none))
}

// The values on the way to what the script offers, which are known by number.
pub data Holdings {
  steps: Map<Int, List<(Int, Way)>> = Map(),
  opened: List<(Int, Form)> = [],             // what the script may open and leave open
  inputs: Map<Label, Int> = Map(),            // the results of the calls that aren't followed
  outputs: Map<Int, List<Supplier>> = Map(),  // the results of its functions, methods and classes
}

// The suppliers that may give a file if the value has this form, apart from what's already `known`.
pub fn Holdings.spread(
  self,
  value: Int,
  form: Form,
  edit known: Set<(Int, Form)>,
) -> List<(Supplier, Form)> {
  var found = List<(Supplier, Form)>(), waiting: List<(Int, Form)> = [(value, form)]
  while waiting.pop() is some((from, held)) {
    if not known.add((from, held)) { continue }
    for supplier in @outputs.get(from) else [] { found.push((supplier, held)) }
    for (to, way) in @steps.get(from) else [] { waiting.push((to, held.after(way) else continue)) }
  }

  found
}

// Every script's holdings are kept to the end, and no file can get to most of their values.
pub fn Holdings.drop_idle_steps(edit self) {
  var live = Set<Int>(), waiting = @inputs.values() + @opened.map(((value, _)) => value)
  while waiting.pop() is some(from) {
    if live.add(from) {
      waiting.extend((@steps.get(from) else continue).map(((to, _)) => to))
    }
  }

  @steps = Map.of_pairs(@steps.filter_map((from, steps) => if live.has(from) {
    (from, copy steps)
  } else {
    none
  }))

  @outputs.retain((value, _) => live.has(value))
}
