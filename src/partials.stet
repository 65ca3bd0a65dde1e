// Recognizes `functools.partial`. senders.stet follows the partials that make redirects.
part of names

// For `functools.partial(f, x)`, that's `f(x)`. It's none for any other call.
pub fn Names.deferred_call(edit self, site: Site) -> Call? {
  call = @source.call(site)
  wrapped = try call.arguments.first()
  is_partial = match @value(call.callee, site) {
    :member(:module("functools"), "partial") => true
    :unknown => @callee(call.callee, site)?.name == "partial"  // A star import may have brought it.
    else => false
  }

  if is_partial {
    Call { ..call, callee: wrapped, arguments: call.arguments[1..] }
  } else {
    none
  }
}
