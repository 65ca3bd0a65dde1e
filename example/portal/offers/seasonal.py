from . import section


@section.page("/<season>/<int:year>")
def seasonal(season, year): ...
