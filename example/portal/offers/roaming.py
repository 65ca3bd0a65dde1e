from . import section


@section.page("/roaming/<country>")
def roaming(country): ...
