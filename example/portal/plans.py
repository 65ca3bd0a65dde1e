from webkit import Section

section = Section("/plans")


@section.page("/<name>")
def plan(name): ...


@section.page("/compare")
def compare(): ...


@section.form("/switch")
def switch(): ...
