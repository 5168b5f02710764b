// Names that teachers type, and how they're compared.

import unicode

// Two spellings of a name have the same key if they differ only in case, in spacing, in characters
// that can't be seen, or in whether a macron was typed as its own character. Macrons count, since
// keke and kēkē are different words.
pub fn key(name: Str) -> Text {
  visible = unicode.split_where(name, unicode.is_default_ignorable).join("")
  unicode.name_key(unicode.words(visible).join(" "))
}

pub table Kind | noun: Str {
  setting      | "setting"
  level        | "level"
  ability      | "ability"
  class        | "class"
  learner      | "learner"
  occasion     | "occasion"
  teacher      | "teacher"
}

pub type NameProblem = blank(Kind) | repeated(Kind, Text) | unknown(Kind, Text)

pub NameProblem is Shown {
  fn text(self) -> Text {
    match self {
      :blank(kind) => "the {kind.noun} needs a name"
      :repeated(kind, name) => "the {kind.noun} \"{name}\" is listed twice"
      :unknown(kind, name) => "the {kind.noun} \"{name}\" isn't listed"
    }
  }
}

// The names of one kind, numbered from 0 in the order that they were added.
pub type Index { kind: Kind, positions: Map<Text, Size> }
  claim every at, position in @positions.values() { position == at }

// The names' keys, in order.
pub spec fn Index.keys(self) -> [Text] { @positions.keys() }

pub fn Index.new(kind: Kind) -> Index {
  claim result.keys().is_empty()

  Index { kind, positions: Map() }
}

pub fn Index.of(kind: Kind, names: [Text]) -> Index {
  claim if succeeds {
    result.keys().size == names.size and every at, name in names { result.keys()[at] == key(name) }
  }

  var index = Index(kind)
  for done, name in names {
    invariant index.keys().size == done
      and every at in 0..done { index.keys()[at] == key(names[at]) }

    index.add(name)
  }

  index
}

pub fn Index.add(edit self, name: Str) {
  claim succeeds == (not key(name).is_empty() and not (old self).keys().has(key(name)))
  claim if succeeds {
    @keys() == (old self).keys() + [key(name)]
  } else {
    identical(self, old self)
  }

  name_key = key(name)
  if name_key.is_empty() { fail NameProblem.blank(@kind) }
  if @positions.has(name_key) { fail NameProblem.repeated(@kind, name) }
  @positions[name_key] = @positions.size
}

pub fn Index.position(self, name: Str) -> Size {
  // A listed name is found, at the only position that has its key.
  claim succeeds == @keys().has(key(name))
  claim if succeeds {
    result < @keys().size
      and every at, listed in @keys() { (listed == key(name)) == (at == result) }
  }

  @positions.get(key(name)) else fail NameProblem.unknown(@kind, name)
}

test "case, spacing and the way that a macron is typed don't matter, but the macron does" {
  levels = Index.of(:level, ["Te Kākano", "Te Māhuri"])
  expect levels.position(" te  MA\u{304}HURI ") == 1
  expect levels.position("Te Mahuri") fails NameProblem.unknown(:level, "Te Mahuri")
}

test "a name can't be blank or listed twice" {
  expect Index.of(:setting, [" "]) fails NameProblem.blank(:setting)
  expect Index.of(:setting, ["marae", "Marae"]) fails NameProblem.repeated(:setting, "Marae")
}

test "a character that can't be seen doesn't make another name" {
  hidden = each("\u{200b}", "\u{200e}", "\u{ad}", "\u{2060}", "\u{feff}")
  pasted = each("Māori hui{hidden}", "{hidden} Māori {hidden} hui", "Ma{hidden}\u{304}ori hui")
  expect Index.of(:occasion, ["Māori hui", pasted]) fails NameProblem.repeated(:occasion, _)
  expect Index.of(:occasion, [hidden]) fails NameProblem.blank(:occasion)
}
