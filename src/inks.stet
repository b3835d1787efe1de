// The names that clients know the press's inks by. The rest of the code goes by their positions.
import ./page { Name }
import ./refusal { Refusal }

const max_inks = 6

// A press that wasn't given any names has one ink, which requests and replies don't mention.
pub type Inks { names: List<Name> = [] }
  claim every i in 0..@names.size {
    every j in 0..i { @names[j] != @names[i] }
  }

pub fn Inks.unnamed() -> Inks { Inks {} }

// Reads a list such as "cyan,black". Returns none unless it has one to six different names.
pub fn Inks.parse(list: Str) -> Inks? {
  var names = List<Name>()
  for word in list.split(',') {
    name = try Name.of(word)
    if names.has(name) or names.size == max_inks { return none }
    names.push(name)
  }

  Inks { names }
}

pub fn Inks.are_named(self) -> Bool { not @names.is_empty() }

pub fn Inks.count(self) -> Size {
  if @are_named() { @names.size } else { 1 }
}

pub fn Inks.position_of(self, name: Name) -> Size {
  claim succeeds == @names.has(name)
  claim if succeeds { result < @count() and @names[result] == name }

  @names.find(name) else fail Refusal.no_such_ink
}

// Returns what a line of data about that ink ends with, newline and all.
pub fn Inks.line_end(self, ink: Size) -> Text {
  if @are_named() { " ink={@names[ink]}\n" } else { "\n" }
}
