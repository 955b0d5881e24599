// Who lives in the drawer, and what there is to talk about.

pub type Kind = spoon | fork | knife

// A level uses some of this cast, and has at most one of each.
pub table Utensil | called: Str | kind: Kind {
  pip             | "Pip"       | :spoon
  ada             | "Ada"       | :spoon
  bea             | "Bea"       | :spoon
  cleo            | "Cleo"      | :spoon
  dot             | "Dot"       | :spoon
  edie            | "Edie"      | :spoon
  gus             | "Gus"       | :spoon
  fern            | "Fern"      | :fork
  fitz            | "Fitz"      | :fork
  flo             | "Flo"       | :fork
  kit             | "Kit"       | :knife
  knox            | "Knox"      | :knife
  kay             | "Kay"       | :knife
}

// A fork that overhears several rumors at once takes them in this order, so the last is its newest.
pub table Rumor | title: Str  | as_heard: Str     | wording: Str {
  party         | "The party" | "about the party" | "We’re throwing Pip a party!"
  cake          | "The cake"  | "about the cake"  | "It’s lemon drizzle."
  gift          | "The gift"  | "about the gift"  | "We got her a velvet pouch."
  fib           | "The fib"   | "the fib"         | "Nothing’s on tonight."
}
