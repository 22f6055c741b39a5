// What friends are arguing about: three qualities, the contestants with their marks, and the
// balance that each friend would choose.
import ./balance { Balance, Quality }
import ./labels { Label }
import ./ranking { Marks }

// Each contestant has a color of glass to themselves, which also identifies them.
pub table Glass | color: Literal {
  amethyst      | "#9d5ce0"
  sapphire      | "#3577e6"
  amber         | "#f0b020"
  ruby          | "#dc3048"
  emerald       | "#1fa860"
  rose          | "#f47fb4"
  turquoise     | "#1cbfc4"
  tangerine     | "#f2742a"
  lime          | "#a5cc3a"
  sky           | "#93ccf7"
  plum          | "#b02c92"
  pearl         | "#ddd0b8"
}

pub const max_contestants = 12
pub const likeness_count = 12

// A field limits a name to this many UTF-16 units, each of which takes up to three bytes.
pub const max_name_length = 32
pub type Name = Text where it.size <= 3 * max_name_length

pub table Subject | label: Str {
  people          | "People"
  pets            | "Pets"
  towns           | "Towns"
}

// Which of the subject's pictures a contestant has.
pub type Likeness = Int where 0 <= it < likeness_count

pub data Contestant { key glass: Glass, name: Name, likeness: Likeness, marks: Marks }

pub fn Contestant.label(self) -> Label { Label(@name, "Contestant {Int(@glass) + 1}") }

pub const max_friends = 8

// A friend is known by their position among the contest's friends.
pub data Friend { name: Name, at: Balance }
pub type Friends = List<Friend> where it.size <= max_friends

pub fn Friend.label(self, position: Size) -> Label { Label(@name, numbered_friend(position)) }

// Whether their label gives their number, because their name is blank or was typed that way.
pub fn Friend.goes_by_number(self, position: Size) -> Bool {
  @label(position).plain == numbered_friend(position)
}

fn numbered_friend(position: Size) -> Text { "Friend {position + 1}" }

pub data Contest {
  title: Name,
  subject: Subject,
  qualities: [Name; 3],
  contestants: List<Contestant>,
  friends: Friends = [],
}
  where 1 <= contestants.size <= max_contestants and every later in 0..contestants.size {
    every earlier in 0..later { contestants[earlier].glass != contestants[later].glass }
  }

pub fn Contest.label(self) -> Label { Label(@title, "Untitled contest") }

pub fn Contest.quality(self, quality: Quality) -> Label {
  Label(@qualities[quality], "Quality {quality + 1}")
}

pub fn Contest.name(self, who: Size) -> Label { @contestants[who].label() }

pub fn Contest.color(self, who: Size) -> Literal { @contestants[who].glass.color }

pub fn Contest.field(self) -> List<Marks> {
  claim result.size == @contestants.size and result.size <= max_contestants
  claim every who, contestant in @contestants { result[who] == contestant.marks }

  @contestants.map(contestant => contestant.marks)
}

pub fn Contest.balances(self) -> List<Balance> {
  claim result.size == @friends.size and every i, friend in @friends { result[i] == friend.at }

  @friends.map(friend => friend.at)
}

// Lists some contestants in a sentence, as in "Ada, Bo and Cy".
pub fn Contest.isolated_names(self, which: [Size]) -> Text {
  listed(which.map(who => @name(who).isolated()))
}

pub fn listed(items: [Text]) -> Text {
  if items.size <= 1 { return items.join("") }
  "{items[..items.size - 1].join(", ")} and {items[items.size - 1]}"
}

expect listed(["Ada"]) == "Ada"
expect listed(["Ada", "Bo", "Cy"]) == "Ada, Bo and Cy"
