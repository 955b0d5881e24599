// Who lives in the drawer, and what there is to talk about.

pub type Kind = spoon | fork | knife

// A level uses some of this cast, and has at most one of each.
pub table Utensil | called: Str | kind: Kind {
  pip             | "Pip"       | :spoon
  ada             | "Ada"       | :spoon
  bea             | "Bea"       | :spoon
  cleo            | "Cleo"      | :spoon
  dot             | "Dot"       | :spoon
  edie            | "Edie"      | :spoon
  gus             | "Gus"       | :spoon
  fern            | "Fern"      | :fork
  fitz            | "Fitz"      | :fork
  flo             | "Flo"       | :fork
  kit             | "Kit"       | :knife
  knox            | "Knox"      | :knife
  kay             | "Kay"       | :knife
}

// A fork that overhears several rumors at once takes them in this order, so the last is its newest.
pub table Rumor | topic: Str  | wording: Str {
  party         | "the party" | "We’re throwing Pip a party!"
  cake          | "the cake"  | "It’s lemon drizzle."
  gift          | "the gift"  | "We got her a velvet pouch."
  fib           | "the fib"   | "Nothing’s on. Early night, everyone."
}
