// Sets the matching beside a plain version, which offers every name to every script in turn.
import /src/syntax/tree
import /src/trace/names { Names, UnitId }
import ./borders { Relay }
import ./imports { Modules }
import ./mentions { Mention }

table Place | path: Str {
  top       | "__init__.py"
  util      | "util.py"
  base      | "base.py"
  package   | "jobs/__init__.py"
  inner     | "jobs/util.py"
  job       | "jobs/get.py"
  deep      | "jobs/old/base.py"
}

type Word = get | fetch | util | base | jobs | old
type Few<T> = List<T> where it.size <= 3

data Drawn {
  suppliers: Few<(Word, Bool)>,
  has_star: Bool,
  relays: Few<(Word, Word)>,
  imported: Few<Word?>,
  mentions: Few<(Word, Word?)>,  // with its module, unless it's a method
}

fn border_of(path: Str, drawn: Drawn, class: UnitId) -> Border {
  stars = if drawn.has_star { [Relay { name: "*", original: "*" }] } else { List<Relay>() }
  Border {
    path,
    suppliers: drawn.suppliers.map(((word, is_method)) => Supplier {
      name: word.name,
      class: if is_method { class } else { none },
    }),
    relays: stars + drawn.relays.map(((new, was)) => Relay { name: new.name, original: was.name }),
    mentions: List.filled_by(drawn.mentions.size, index => {
      (word, module) = drawn.mentions[index]
      var names: List<Text> = [word.name]
      if module is some(first) { names.push("{first.name}.{word.name}") }
      Mention { names, access: if module is none { :on_other } else { :imported }, line: index + 1 }
    }),
    imported: Set.of(drawn.imported.map(word => "{word?.name else ""}")),
  }
}

fn plainly_reaches(border: Border, path: Str) -> Bool {
  is_own_package = path.strip_suffix("__init__.py") is some(folder)
    and (folder.is_empty() or (border.imported.has("") and border.path.starts_with(folder)))
  path == border.path
    or is_own_package
    or path.trim_suffix(".py").split('/').any(part => border.imported.has(part))
}

// Each supplier with each script that it can be had from, nearest first.
fn plain_homes(borders: [Border]) -> List<(Supplier, Text)> {
  var found = borders.flat_map(border => border.suppliers.map(each => (each, copy border.path)))
  var done = 0
  while done < found.size {
    (supplier, home) = copy found[done]
    done += 1
    if supplier.class is not none { continue }

    (first, rest) = supplier.name.cut('.')
    module = home.trim_suffix(".py").trim_suffix("/__init__").split('/').last() else ""
    for original in [first, "*", module] {
      for border in borders {
        for relay in border.relays {
          if relay.original != original or not plainly_reaches(border, home) { continue }
          name = match rest {
            _ if original == "*" => copy supplier.name
            _ if original == first => "{relay.name}{supplier.name[first.size..]}"
            none => "{relay.name}.{first}"
            else => continue
          }

          found.push_unique((Supplier { name, class: none }, border.path))
        }
      }
    }
  }

  found
}

test "a call is put down to the nearest script that can supply it" (scripts: [Drawn; 7]) {
  class = UnitId.at(Names(tree.parse("class Job: pass").root).units, 1)
  borders = Place.all.map(place => border_of(place.path, scripts[Int(place)], class))
  homes = plain_homes(borders)
  var expected = Set<(Text, Text)>()
  for border in borders {
    for mention in border.mentions {
      matches = mention.names.filter_map(
        name => homes.first_where(
          ((supplier, home)) => supplier.name == name
            and (supplier.class is none) == (mention.access == :imported)
            and plainly_reaches(border, home)
        )
      )
      (supplier, home) = matches.first() else continue
      expected.add((border.path, "this may be {supplier.name}() of {home}"))
    }
  }

  found = unfollowed_callers(
    borders.map(border => Frozen.of(border)),
    List.filled(7, Set()),
    Families([], Modules([])),
  )
  expect found.map(finding => (copy finding.path, "{finding.message.cut(',').0}"))
    == expected.keys()
}
