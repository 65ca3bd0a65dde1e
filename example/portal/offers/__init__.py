import os
from importlib import import_module

from webkit import Section

section = Section("/offers")

for campaign in os.environ["CAMPAIGNS"].split():
    import_module(f"portal.offers.{campaign}")
