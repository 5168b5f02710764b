// The four skills. Whatever belongs to one of them is stored apart from the others.

pub type Skill = listening | speaking | reading | writing

pub data BySkill<T: Owned> { listening: T, speaking: T, reading: T, writing: T }

pub fn BySkill.at(self, skill: Skill) -> edit T {
  match skill {
    :listening => @listening
    :speaking => @speaking
    :reading => @reading
    :writing => @writing
  }
}

pub fn by_skill<T: Owned, E>(make: fn(Skill) -> T fails E) -> BySkill<T> {
  BySkill {
    listening: make(:listening),
    speaking: make(:speaking),
    reading: make(:reading),
    writing: make(:writing),
  }
}

test "each skill has its own value" {
  skill = each(Skill.all)
  expect by_skill(one => one).at(skill) == skill
}
