part of flow

// What the other scripts do that matters to this one.
pub data Outside {
  has_loose_pipe: Bool = false,
  used_globals: Set<Text> = Set(),
  effects: Effects = Map(),
}

// What's known of the script before its graph is begun. None of it changes while that's built.
type ScriptFacts {
  names: read Names,
  used_globals: read Set<Text>,  // by other scripts
  meanings: Meanings,
  values: Values,
  origins: Origins,
  loggers: Loggers,
  caches: Caches,
  changes: Changes,
  classes: Map<UnitId, Shape>,  // those whose objects are followed
  collections: Map<Int, Text>,  // the variable in which each one that's followed is made
  imported: Set<Text>,
  has_files: Bool,
  filled: Set<Slot>,              // the parameters that their function may fill or empty
  kept_names: Set<Text> = Set(),  // the attributes in which an object may keep a file
  waits: Map<Int, Node> = Map(),  // the asyncio.wait_for() that each call is given to
  closes_through_cursors: Bool = false,
}

fn ScriptFacts.new(names: Names, outside: Outside) -> ScriptFacts {
  meanings = Meanings(names)
  values = Values(names, meanings)
  (origins, loggers) = (Origins(names, meanings, values), Loggers(names, values))
  var script = ScriptFacts {
    names,
    used_globals: outside.used_globals,
    caches: Caches(names, meanings, values, origins, loggers),
    changes: Changes(names, meanings, values, outside.effects),
    classes: classes.followed(names, meanings, values, outside.used_globals),
    collections: values.file_collections(),
    imported: names.imported_words(),
    has_files: values.has_files(),
    filled: fills.filled_parameters(names),
    meanings,
    values,
    origins,
    loggers,
  }

  root = names.units[0].node
  script.closes_through_cursors = has_node(root, node => script.may_close_through_cursor(node))
  for _, shape in script.classes { script.kept_names.add_all(shape.kept) }
  if script.imported.has("asyncio") { script.find_waits(root) }
  script
}

fn ScriptFacts.meanings_of(self, node: Node) -> List<Meaning> { @meanings.of(@names, node) }

fn ScriptFacts.external_name(self, node: Node) -> Text? { @meanings.external_name(@names, node) }

fn ScriptFacts.sorts_of(self, node: Node) -> List<Sort> { @values.of(@names, node) }
