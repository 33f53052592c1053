// What a workaround has the writer put around an operator's operands, which are known by index.
import ../words { Wrapper }

pub type Brackets {
  // Where runs of operands start and end. Few do, even in a very long chain.
  edges: Map<Int, Edges> = Map(),
  // What each operand has in place of its parentheses. It's empty if none has anything.
  replacements: List<Wrapper?> = [],
}

pub data Edges { starting: List<Wrapper> = [], ending: List<Wrapper> = [] }

pub const no_brackets = Brackets {}
const no_edges = Edges {}

pub fn Brackets.edges_at(self, at: Int) -> read Edges { @edges.get(at) else no_edges }

pub fn Brackets.replacement_at(self, at: Int) -> Wrapper? { try @replacements.get(at) }

// This goes around any runs that these operands are already in.
pub fn Brackets.enclose(edit self, from: Int, to: Int, wrapper: Wrapper) {
  @edges.get_or_insert(from, Edges {}).starting.insert(0, wrapper)
  @edges.get_or_insert(to - 1, Edges {}).ending.insert(0, wrapper)
}

pub fn Brackets.replace_parentheses(edit self, take replacements: List<Wrapper?>) {
  @replacements = replacements
}
