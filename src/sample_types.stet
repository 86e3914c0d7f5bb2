// The types of sample whose rows are skipped, as given on the command line.
import ./names

pub type SkippedTypes { keys: Set<Text> }

pub const none_given = SkippedTypes { keys: Set() }

pub table Invalid | problem: Str {
  empty_type      | "a type can't be empty"
  no_column       | "the file has no \"sample type\" column"
}

pub fn parse(arguments: [Text]) -> SkippedTypes {
  if arguments.any(argument => names.is_empty(argument)) { fail Invalid.empty_type }
  SkippedTypes { keys: Set.of(arguments.map(argument => names.key(argument))) }
}

pub fn SkippedTypes.is_empty(self) -> Bool { @keys.is_empty() }

pub fn SkippedTypes.has(self, sample_type: Str) -> Bool { @keys.has(names.key(sample_type)) }

expect parse(["tb", "field dup", "TB"]).has(each("Tb", " Field\u{a0} D\u{ad}up"))
expect not parse(["field dup"]).has(each("field dup 2", "field", "fielddup", ""))
expect parse(["FD", each("", " ", "\u{200b}\u{a0}")]) fails :empty_type
