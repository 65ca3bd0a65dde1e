// Python that the tests of several subjects use.

pub const general = "@app.page('/<name>')\ndef plan(name): pass\n"
pub const specific = "@app.page('/new')\ndef new(): pass\n"

pub const billing = """
  from web import Portal, Section
  app = Portal()
  bills = Section("/bills")
  @app.page("/")
  def home(): ...
  @app.page("/top-up", methods=["POST"])
  def top_up(): ...
  @bills.page("/<int:n>")
  def bill(n): ...
  @bills.page("/<int:n>/pay", methods=["POST"])
  def pay(n): ...
  app.mount(bills)
  """
