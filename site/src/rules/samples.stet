// The contests that a first visit opens with. Each has someone who can be flattered, someone who is
// outclassed and someone who is outflanked.
import ./contest { Contest, Contestant, Glass, Name }
import ./ranking { Marks }

fn entered(entries: [(Name, Marks)]) -> List<Contestant> {
  List.filled_by(entries.size, i => {
    Contestant { glass: Glass.all[i], name: entries[i].0, likeness: i, marks: entries[i].1 }
  })
}

pub const suitors = Contest {
  title: "The Royal Suitors",
  subject: :people,
  qualities: ["Wit", "Looks", "Fortune"],
  contestants: entered([
    ("Lady Quill", [10, 4, 3]),
    ("Prince Florian", [3, 10, 3]),
    ("Baron Bullion", [3, 2, 10]),
    ("Dame Prudence", [7, 6, 6]),
    ("Captain Dash", [8, 8, 2]),
    ("Contessa Luxe", [2, 8, 8]),
    ("Raja Riddle", [8, 1, 8]),
    ("Sir Middling", [4, 6, 6]),
    ("Lord Dreary", [5, 3, 2]),
  ]),
}

pub const pets = Contest {
  title: "Best in Show",
  subject: :pets,
  qualities: ["Cuddles", "Brains", "Manners"],
  contestants: entered([
    ("Marmalade", [7, 8, 2]),
    ("Biscuit", [10, 4, 3]),
    ("Clover", [8, 2, 8]),
    ("Professor", [1, 10, 6]),
    ("Sir Hops", [2, 3, 10]),
    ("Truffle", [6, 7, 6]),
    ("Rascal", [3, 8, 3]),
    ("Nibbles", [6, 1, 5]),
  ]),
}

pub const towns = Contest {
  title: "The Finest Town",
  subject: :towns,
  qualities: ["Scenery", "Food", "Nightlife"],
  contestants: entered([
    ("Gullhaven", [8, 8, 2]),
    ("High Tarn", [10, 3, 1]),
    ("Crumbleigh", [4, 10, 2]),
    ("Neon Falls", [2, 6, 10]),
    ("Castle Revel", [7, 2, 8]),
    ("Middlebridge", [5, 7, 6]),
    ("Little Snoring", [8, 4, 2]),
    ("Grimsoot", [1, 4, 5]),
  ]),
}

pub const all: List<Contest> = [suitors, pets, towns]
