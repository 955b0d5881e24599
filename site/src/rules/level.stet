import ./cutlery { Rumor, Utensil }
import ./drawer { Drawer, Move }

// That a utensil knows a rumor.
pub data Fact { utensil: Utensil, rumor: Rumor }

pub data Level {
  title: Text,
  tip: Text,
  drawer: Drawer,
  // A fork that's listed twice heard the later rumor last.
  known: List<Fact>,
  must_learn: List<Fact>,
  must_never_hear: List<Fact>,
  // One of the shortest ways to win.
  solution: List<Move>,
  // Whether the party begins when this level is won.
  is_finale: Bool = false,
}

// Reads a list such as "ada party cake, bea gift".
pub fn facts(text: Str) -> List<Fact> {
  var found = List<Fact>()
  for entry in text.split(',') {
    words = entry.words().list()
    name = words.first() else continue
    utensil = Utensil.from_name(name) else panic("nobody is called {name}")
    for word in words[1..] {
      found.push(Fact { utensil, rumor: Rumor.from_name(word) else panic("{word} isn't a rumor") })
    }
  }

  found
}

// This leaves room to beat it without finding a shortest way.
pub fn Level.count_to_beat(self) -> Int { @solution.size + 2 }

// A win earns one star, beating the count earns two, and a shortest way earns three.
pub fn Level.stars(self, move_count: Int) -> Int {
  claim 1 <= result <= 3
  claim (result == 3) == (move_count <= @solution.size)
  claim (result >= 2) == (move_count < @count_to_beat())

  if move_count <= @solution.size { 3 } else if move_count < @count_to_beat() { 2 } else { 1 }
}

// The rumors that are going round in this level.
pub fn Level.rumors(self) -> List<Rumor> {
  Rumor.all.filter(rumor => @known.any(fact => fact.rumor == rumor))
}
