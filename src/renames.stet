// The names that the new software has for the export's departments.
import system
import ./entries { Entry }
import ./values

// It's frozen so that every employee's conversion can share it, however many names there are.
pub type Renames { new_names: Frozen<Map<Text, Text>> }

// Every department keeps its name.
pub fn Renames.new() -> Renames { Renames { new_names: Frozen.of(Map()) } }

pub type Mistake =
  | not_utf8(argument: Text)
  | no_equals_sign(value: Text)
  | bad_name(value: Text)
  | repeated(old_name: Text)

// Reads arguments such as Parts=410, in which any bytes that aren't UTF-8 have been escaped.
pub fn read(arguments: [Text]) -> Renames {
  var new_names = Map<Text, Text>()
  for argument in arguments {
    value = system.raw_name_bytes(argument).into_text() else fail Mistake.not_utf8(argument)
    (before, some(after)) = value.cut_last('=') else fail Mistake.no_equals_sign(value)
    old_name = values.read_department(before) else fail Mistake.bad_name(value)
    new_name = values.read_department(after) else fail Mistake.bad_name(value)
    if new_names.has(old_name) { fail Mistake.repeated(old_name) }
    new_names[old_name] = new_name
  }

  Renames { new_names: Frozen.of(new_names) }
}

pub fn Renames.name_for(self, department: Str) -> Str {
  // The claims about records rest on this function, so it has its own.
  claim result == (@new_names.get(department) else department)

  @new_names.get(department) else department
}

// The old names that no entry has as its department, in the order that they were given.
pub fn Renames.unused_in(self, all: [Entry]) -> List<Text> {
  claim result
    == @new_names.keys().filter(name => not all.any(entry => entry.change == :department(name)))

  if @new_names.is_empty() { return [] }
  var departments = Set<Text>()
  for at, entry in all {
    invariant every name: Text {
      departments.has(name) == all[..at].any(done => done.change == :department(name))
    }

    if entry.change is :department(name) { departments.add(name) }
  }

  @new_names.keys().filter(name => not departments.has(name))
}
