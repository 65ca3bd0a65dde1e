// Has Python's ast module boil a source file down to the steps that it takes. syntax.py answers the
// port. It never runs the source, and knows nothing of routes.

// A position in the list of all of the portal's scopes.
pub type ScopeId = Size

pub type Expr =
  | text(Text)
  | number(Int)
  | nothing                   // Python's None.
  | items(List<Expr>)         // A list or a set.
  | frozen_items(List<Expr>)  // A tuple.
  | joined(List<Expr>)        // A sum or an f-string.
  | among(List<Expr>)         // Something unknown that may be, hold or be held by one of these.
  | variable(Text)
  | member(owner: Expr, name: Text)
  | module(Text)  // By its absolute name.
  | result(Size)  // What the call at this position of the same scope returned.
  | definition(ScopeId)
  // The keyword of *args or **kwargs is "*". The fallback belongs to the scope around the function.
  | parameter(position: Size?, keyword: Text, fallback: Expr)
  | unknown

pub fn Expr.last_name(self) -> Str? {
  match self {
    :variable(name) | :member(_, name) => name
    else => none
  }
}

pub data Call {
  callee: Expr,
  arguments: List<Expr>,  // Those before any *args.
  keywords: Map<Text, Expr>,
  has_more_arguments: Bool,  // It passes *args.
  has_more_keywords: Bool,   // It passes **kwargs.
  decorates: ScopeId?,
}

pub fn Call.has_more(self) -> Bool { @has_more_arguments or @has_more_keywords }
pub fn Call.has_arguments(self) -> Bool { @arguments.size > 0 or @keywords.size > 0 or @has_more() }

pub fn Call.argument(self, position: Size?, keyword: Str?) -> read Expr? {
  if keyword is some(word) and @keywords.get(word) is some(expr) { return expr }
  @arguments.get(try position)
}

pub type Action =
  | bind(name: Text, value: Expr)     // A return or a yield binds the name "return".
  | store(target: Expr, value: Expr)  // In an attribute, or as an item of a container.
  | pass_on(List<Expr>)               // Where no other step shows, as in a copy or a call's *args.
  | call(Call)
  | define(ScopeId)
  | load(Text)                           // import module
  | load_from(module: Text, name: Text)  // from module import name, which may be *

pub data Step {
  line: Int,
  action: Action,
  is_conditional: Bool,   // Its scope can finish without it.
  block_end: Size?,       // The position after its innermost branch or loop.
  loop_ends: List<Size>,  // The position after each of its loops, from the outermost.
}

// The position after its outermost loop, or 0.
pub fn Step.loop_end(self) -> Size { @loop_ends.first() else 0 }

// A callback is a body that can run without a plain call of its name: a method, a lambda, a
// comprehension, or a function that's decorated, async or a generator.
pub type ScopeKind = top_level | class_body | function | callback

pub data Scope {
  kind: ScopeKind,
  name: Text,
  parent: ScopeId?,       // Where it looks for the names that it doesn't bind.
  steps: List<Step>,      // In the order that they run.
  unsettled: List<Text>,  // Its names that other scopes assign, once for each assignment.
  borrowed: List<Text>,   // The names that it declares `global` or `nonlocal`.
}

pub data Outline {
  scopes: List<Scope>,   // The top level comes first.
  mentions: List<Text>,  // The names that are used other than to call them.
}

pub data Unparsable { line: Int, reason: Text }

pub port Syntax {
  // Relative imports start from `package`, and the scopes are numbered from `first_id`.
  outline(source: [u8], package: Str, first_id: ScopeId) readonly -> Outline fails Unparsable
}
