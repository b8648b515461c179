// Which scripts can reach which. A door is a way into some scripts that some others use, such as
// the name of a folder that they import.
import ./borders { Border }

pub type Door = index of Doors.by_door

// Importing a folder counts, since a package may pass on its modules' names. The name of the
// current folder isn't known, so every script uses the door to its package.
type Sign = script(Int) | import_of(Int) | word(Text) | package(folder: Text)

pub type Doors {
  by_door: List<List<Int>> = [],  // the scripts that use it
  used: List<Set<Door>> = [],     // by each script, beginning with its own
  inward: List<List<Door>> = [],
  by_sign: Map<Sign, Door> = Map(),
}

pub fn Doors.new(borders: [Frozen<Border>], imports: [Set<Int>]) -> Doors {
  var doors = Doors {}, by_sign = Map<Sign, Door>()
  for script, border in borders {
    var used = Set<Door>()
    imported = imports[script].map(other => Sign.import_of(other))
    for sign in [Sign.script(script)] + imported + signs_followed_by(border) {
      door = by_sign.get_or_insert_by(sign, () => {
        doors.by_door.push([])
        Door.at(doors.by_door, doors.by_door.size - 1)
      })

      if used.add(door) { doors.by_door[door].push(script) }
    }

    doors.used.push(used)
  }

  doors.inward = borders.map(border => signs_to(border.path).filter_map(sign => by_sign.get(sign)))
  doors.by_sign = by_sign
  doors
}

fn signs_followed_by(border: Border) -> List<Sign> {
  var signs = border.imported.map(word => Sign.word(word)) + [:package("")]
  for at, byte in border.path.bytes {
    if byte == '/' and border.imported.has("") { signs.push(:package(border.path[..=at])) }
  }

  signs
}

fn signs_to(path: Str) -> List<Sign> {
  words = path.trim_suffix(".py").split('/').filter(part => not part.is_empty())
  var signs = words.map(word => Sign.word(word))
  if path.strip_suffix("__init__.py") is some(folder) { signs.push(:package(folder)) }
  signs
}

// The one by which a script reaches itself.
pub fn Doors.own(self, script: Int) -> Door { @used[script].keys()[0] }

// Those by which others reach it.
pub fn Doors.into(self, script: Int) -> [Door] { @inward[script] }

// The one that's used by just the scripts that take something from this one, if any do.
pub fn Doors.of_importers(self, script: Int) -> List<Door> {
  if @by_sign.get(:import_of(script)) is some(door) { [door] } else { [] }
}

pub fn Doors.used_by(self, script: Int) -> read Set<Door> { @used[script] }

pub fn Doors.are_used_by(self, doors: [Door], script: Int) -> Bool {
  doors.any(door => @used[script].has(door))
}

// The scripts that use any of the doors, in order.
pub fn Doors.users(self, doors: [Door]) -> List<Int> {
  var found = doors.flat_map(door => @by_door[door])
  found.sort()
  found.dedup()
  found
}
