"""The Python side of syntax.stet, which describes what's returned."""
import ast
import re
import warnings
from contextlib import contextmanager, nullcontext

from stet import Action, Call, Expr, Outline, Scope, ScopeKind, Step, Unparsable

# The parser warns of such things as odd escapes, which aren't this tool's business.
warnings.simplefilter("ignore")

# These tests are false whenever a server imports the module.
NEVER_TRUE = {"TYPE_CHECKING", "typing.TYPE_CHECKING", "t.TYPE_CHECKING", "__name__ == '__main__'"}

# Any other context manager may swallow an error, as `suppress` does, and so skip part of its body.
LETS_ERRORS_THROUGH = re.compile(r"(^|[._])(open|lock|app_context|request_context)$", re.IGNORECASE)


def outline(source: bytes, package: str, first_id: int) -> Outline:
    file = File(package, first_id)
    try:
        Reader(file, ScopeKind.top_level, "", None).visit_all(ast.parse(source).body)
    except SyntaxError as error:
        raise Unparsable(error.lineno or 1, error.msg)
    except ValueError as error:
        raise Unparsable(1, str(error))
    except (RecursionError, MemoryError):
        raise Unparsable(1, "it's nested too deeply")
    return Outline([reader.scope for reader in file.readers], sorted(file.mentions))


def may_reach_end(body):
    """Whether the statements can finish without a `return` or a `raise`."""
    match body[-1] if body else None:
        case ast.Return() | ast.Raise():
            return False
        case ast.If(body=first, orelse=second):
            return may_reach_end(first) or may_reach_end(second)
        case ast.With(body=inner) as statement:
            return may_swallow_errors(statement) or may_reach_end(inner)
        case ast.Try(body=tried, orelse=rest, handlers=handlers):
            return may_reach_end(tried + rest) or any(may_reach_end(handler.body) for handler in handlers)
    return True


def may_swallow_errors(node: ast.With):
    managers = [item.context_expr for item in node.items]
    names = [ast.unparse(each.func if isinstance(each, ast.Call) else each) for each in managers]
    return not all(LETS_ERRORS_THROUGH.search(name) for name in names)


def among(*exprs):
    return Expr.among(list(exprs))


class File:
    """What the readers of one file's scopes share."""

    def __init__(self, package, first_id):
        self.package, self.first_id = package, first_id
        self.readers, self.mentions = [], set()

    def absolute_name(self, node: ast.ImportFrom):
        """An import that climbs out of the source keeps its dots, and so names no module."""
        parts = self.package.split(".") if self.package else []
        if not 0 < node.level <= len(parts):
            return "." * node.level + (node.module or "")
        return ".".join(parts[: len(parts) + 1 - node.level] + ([node.module] if node.module else []))


class Reader(ast.NodeVisitor):
    """Lists the steps of one scope. Visiting an expression also returns its Expr."""

    def __init__(self, file, kind, name, parent):
        while parent and parent.scope.kind == ScopeKind.class_body:
            parent = parent.parent  # A class's names are hidden from the scopes inside it.
        self.file, self.parent = file, parent
        self.id = file.first_id + len(file.readers)
        self.steps, self.depth, self.may_have_returned = [], 0, False
        self.scope = Scope(kind, name, parent and parent.id, self.steps, [], [])
        self.owners = {}  # The scopes that each global or nonlocal name may belong to.
        file.readers.append(self)

    def add(self, node, action):
        is_conditional = self.depth > 0 or self.may_have_returned
        self.steps.append(Step(node.lineno, action, is_conditional, None, []))
        return len(self.steps) - 1

    def bind(self, node, name, value=Expr.unknown):
        for owner in self.owners.get(name, []):
            owner.scope.unsettled.append(name)
        self.add(node, Action.bind(name, value))

    def pass_on(self, node, values):
        if values:
            self.add(node, Action.pass_on(values))

    @contextmanager
    def block(self, is_loop=False):
        """Marks the steps added meanwhile as ones that may be skipped."""
        start = len(self.steps)
        self.depth += 1
        yield
        self.depth -= 1
        end = len(self.steps)
        self.steps[start:] = [
            step._replace(block_end=step.block_end or end, loop_ends=[end] * is_loop + step.loop_ends)
            for step in self.steps[start:]
        ]

    def visit_all(self, nodes):
        return [self.visit(node) for node in nodes]

    def visit_branches(self, *branches):
        values = []
        for nodes in branches:
            with self.block():
                values += self.visit_all(nodes)
        return values

    def visit(self, node):
        value = super().visit(node)
        return Expr.unknown if value is None else value

    # Expressions

    def visit_Constant(self, node):
        value = node.value
        if value is None:
            return Expr.nothing
        if type(value) is int and value < 2**63:
            return Expr.number(value)
        if type(value) is str and value.encode(errors="ignore").decode() == value:
            return Expr.text(value)

    def visit_List(self, node):
        return Expr.items(self.visit_all(node.elts))

    visit_Set = visit_List

    def visit_Tuple(self, node):
        return Expr.frozen_items(self.visit_all(node.elts))

    def visit_Dict(self, node):
        return among(*self.visit_all(part for entry in zip(node.keys, node.values) for part in entry if part))

    def visit_Starred(self, node):
        self.pass_on(node, [self.visit(node.value)])

    def visit_Await(self, node):
        return among(self.visit(node.value))

    def visit_BinOp(self, node):
        if not isinstance(node.op, ast.Add):
            return self.pass_on(node, [self.visit(node.left), self.visit(node.right)])
        terms = []  # A long sum would be too deep to read by recursion.
        while isinstance(node, ast.BinOp) and isinstance(node.op, ast.Add):
            terms.append(node.right)
            node = node.left
        return Expr.joined(self.visit_all([node, *reversed(terms)]))

    def visit_JoinedStr(self, node):
        return Expr.joined([Expr.text(""), *self.visit_all(node.values)])

    def visit_FormattedValue(self, node):
        if node.conversion == -1 and node.format_spec is None:
            return self.visit(node.value)
        self.generic_visit(node)

    def visit_Name(self, node):
        if not isinstance(node.ctx, ast.Load):
            return self.bind(node, node.id)
        self.file.mentions.add(node.id)
        return self.read_callee(node)

    def visit_Attribute(self, node):
        self.file.mentions.add(node.attr)
        return self.read_callee(node)

    def read_callee(self, node):
        """Visits an expression without counting its last name as a mention."""
        if isinstance(node, ast.Name):
            return Expr.variable(node.id)
        if isinstance(node, ast.Attribute):
            return Expr.member(self.visit(node.value), node.attr)
        return self.visit(node)

    def read_call(self, node):
        callee = self.read_callee(node.func)
        arguments = self.visit_all(node.args)
        named = [(keyword.arg, self.visit(keyword.value)) for keyword in node.keywords]
        star = next((at for at, each in enumerate(node.args) if isinstance(each, ast.Starred)), len(arguments))
        keywords = {name: value for name, value in named if name}
        more_keywords = [value for name, value in named if not name]
        self.pass_on(node, arguments[star:] + more_keywords)
        return Call(callee, arguments[:star], keywords, star < len(arguments), bool(more_keywords), None)

    def visit_Call(self, node):
        at = self.add(node, Action.call(self.read_call(node)))
        if isinstance(node.func, ast.Name) and node.func.id == "getattr":
            self.file.mentions.update(ast.unparse(name).strip("'") for name in node.args[1:2])
        return Expr.result(at)

    def visit_Subscript(self, node):
        container, _ = self.visit_all([node.value, node.slice])
        is_copy = isinstance(node.slice, ast.Slice) and isinstance(node.ctx, ast.Load)
        return self.pass_on(node, [container]) if is_copy else among(container)

    # Assignments and imports

    def assign(self, targets, node):
        value = self.visit(node)
        for target in targets:
            self.put(target, value)
        return value

    def put(self, target, value):
        match target:
            case ast.Name(name):
                self.bind(target, name, value)
            case ast.Tuple(parts) | ast.List(parts):
                for part in parts:
                    self.put(part.value if isinstance(part, ast.Starred) else part, among(value))
            case _:
                self.add(target, Action.store(self.visit(target), value))

    def visit_Assign(self, node):
        self.assign(node.targets, node.value)

    def visit_AnnAssign(self, node):
        if node.value:
            self.assign([node.target], node.value)
        self.visit_annotations(node.annotation)

    def visit_annotations(self, *annotations):
        """Whether they run depends on the version of Python, and on `from __future__`."""
        self.visit_branches(*([each] for each in annotations if each))

    def visit_AugAssign(self, node):
        is_name = isinstance(node.target, ast.Name)
        old = Expr.variable(node.target.id) if is_name else self.visit(node.target)
        self.add(node, Action.store(among(old), self.visit(node.value)))
        if is_name:
            self.bind(node, node.target.id)
        else:
            self.add(node, Action.store(old, Expr.unknown))

    def visit_Delete(self, node):
        for target in node.targets:
            self.put(target, Expr.unknown)

    def visit_NamedExpr(self, node):
        value = self.assign([node.target], node.value)
        owner = self  # A comprehension has no name, and its := assigns in the scope around it.
        while owner.parent and not owner.scope.name:
            owner = owner.parent
            owner.scope.unsettled.append(node.target.id)
            self.pass_on(node, [value])
        return among(value)

    def visit_Global(self, node):
        self.scope.borrowed.extend(node.names)
        self.owners.update({name: self.file.readers[:1] for name in node.names})

    def visit_Nonlocal(self, node):
        self.scope.borrowed.extend(node.names)
        outer, functions = self.parent, []
        while outer and outer.parent:
            functions.append(outer)
            outer = outer.parent
        self.owners.update({name: functions for name in node.names})

    def visit_Import(self, node):
        for alias in node.names:
            self.add(node, Action.load(alias.name))
            bound = alias.name if alias.asname else alias.name.partition(".")[0]
            self.bind(node, alias.asname or bound, Expr.module(bound))

    def visit_ImportFrom(self, node):
        module = self.file.absolute_name(node)
        for alias in node.names:
            self.add(node, Action.load_from(module, alias.name))
            if alias.name != "*":
                self.bind(node, alias.asname or alias.name, Expr.member(Expr.module(module), alias.name))

    def visit_ExceptHandler(self, node):
        if node.name:
            self.bind(node, node.name)
        self.generic_visit(node)

    def visit_withitem(self, node):
        manager = self.visit(node.context_expr)
        if node.optional_vars:
            self.put(node.optional_vars, among(manager))

    def visit_comprehension(self, node):
        self.put(node.target, among(self.visit(node.iter)))
        self.visit_all(node.ifs)

    # Control flow

    def visit_If(self, node):
        if ast.unparse(node.test) in NEVER_TRUE:
            self.visit_all(node.orelse)
            return
        self.visit(node.test)
        self.visit_branches(node.body)
        while len(node.orelse) == 1 and isinstance(node.orelse[0], ast.If):
            node = node.orelse[0]
            self.visit_branches([node.test, *node.body])
        self.visit_branches(node.orelse)

    def visit_IfExp(self, node):
        self.visit(node.test)
        return among(*self.visit_branches([node.body], [node.orelse]))

    def visit_BoolOp(self, node):
        return among(self.visit(node.values[0]), *self.visit_branches(node.values[1:]))

    def visit_Compare(self, node):
        self.visit_all([node.left, node.comparators[0]])
        self.visit_branches(node.comparators[1:])

    def visit_Assert(self, node):
        self.visit_branches(ast.iter_child_nodes(node))

    def visit_Match(self, node):
        subject = self.visit(node.subject)
        for case in node.cases:
            with self.block():
                for part in ast.walk(case.pattern):
                    if name := getattr(part, "name", None) or getattr(part, "rest", None):
                        self.bind(part, name, among(subject))
                self.visit(case)

    def visit_Try(self, node):
        self.visit_branches(node.body + node.orelse, *([handler] for handler in node.handlers))
        self.visit_all(node.finalbody)

    def visit_For(self, node):
        items = self.visit(node.iter)
        with self.block(is_loop=True):
            self.put(node.target, among(items))
            self.visit_all(node.body)
        self.visit_branches(node.orelse)

    def visit_While(self, node):
        with self.block(is_loop=True):
            self.visit_all([node.test, *node.body])
        self.visit_branches(node.orelse)

    def visit_With(self, node):
        self.visit(node.items[0])
        with self.block() if may_swallow_errors(node) else nullcontext():
            self.visit_all(node.items[1:] + node.body)

    visit_TryStar, visit_AsyncFor, visit_AsyncWith = visit_Try, visit_For, visit_With

    # Definitions

    def visit_Return(self, node):
        self.bind(node, "return", self.visit(node.value) if node.value else Expr.nothing)
        self.may_have_returned = True

    def visit_Yield(self, node):
        if self.scope.kind == ScopeKind.function:
            self.scope = self.scope._replace(kind=ScopeKind.callback)
        if node.value:
            self.bind(node, "return", among(self.visit(node.value)))

    def visit_FunctionDef(self, node):
        # Python calls a module's __getattr__ by itself, as it does a method.
        is_method = self.scope.kind == ScopeKind.class_body or node.name == "__getattr__"
        is_plain = isinstance(node, ast.FunctionDef) and not node.decorator_list and not is_method
        kind = ScopeKind.function if is_plain else ScopeKind.callback
        ending = [ast.copy_location(ast.Return(None), node)] if may_reach_end(node.body) else []
        self.define(node, kind, [], node.body + ending)

    def visit_ClassDef(self, node):
        self.define(node, ScopeKind.class_body, node.bases + [each.value for each in node.keywords], node.body)

    def define(self, node, kind, header, body):
        decorators = [(each, self.visit(each)) for each in node.decorator_list]
        self.pass_on(node, self.visit_all(header))
        inner = self.read_scope(node, kind, node.name, body)
        for each, decorator in reversed(decorators):  # The lowest one is made last, and applied first.
            match decorator:
                case Expr.result(at):
                    self.note_decoration(at, inner)
            self.add(each, Action.call(Call(decorator, [Expr.unknown], {}, False, False, None)))
        self.bind(node, node.name, Expr.definition(inner))

    def note_decoration(self, at, inner):
        match self.steps[at].action:
            case Action.call(call):
                self.steps[at] = self.steps[at]._replace(action=Action.call(call._replace(decorates=inner)))

    def read_scope(self, node, kind, name, body):
        parameters = list(self.read_parameters(node.args)) if hasattr(node, "args") else []
        self.visit_annotations(*(each.annotation for each, _ in parameters), getattr(node, "returns", None))
        inner = Reader(self.file, kind, name, self)
        for each, value in parameters:
            inner.bind(each, each.arg, value)
        inner.visit_all(body)
        self.add(node, Action.define(inner.id))
        return inner.id

    def read_parameters(self, node):
        positional = node.posonlyargs + node.args
        defaults = [None] * (len(positional) - len(node.defaults)) + node.defaults + node.kw_defaults
        for at, (each, default) in enumerate(zip(positional + node.kwonlyargs, defaults)):
            value = self.visit(default) if default else Expr.unknown
            fallback = value if isinstance(default, ast.Constant) else among(value)
            yield each, Expr.parameter(at if at < len(positional) else None, each.arg, fallback)
        for each in filter(None, [node.vararg, node.kwarg]):
            yield each, Expr.parameter(None, "*", Expr.unknown)

    def read_unnamed(self, node, header, result):
        ending = ast.copy_location(ast.Return(result), node)
        return among(Expr.definition(self.read_scope(node, ScopeKind.callback, "", [*header, ending])))

    def visit_Lambda(self, node):
        return self.read_unnamed(node, [], node.body)

    def visit_ListComp(self, node):
        return self.read_unnamed(node, node.generators, node.elt)

    def visit_DictComp(self, node):
        return self.read_unnamed(node, [*node.generators, node.key], node.value)

    visit_AsyncFunctionDef, visit_YieldFrom = visit_FunctionDef, visit_Yield
    visit_SetComp = visit_GeneratorExp = visit_ListComp
