from webkit import Section

from .invoices import invoices

section = Section("/billing")
section.mount(invoices)
